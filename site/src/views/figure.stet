// Where the hands and the string go. The origin is the middle of the picture, and each hand is a
// mirror image of the one at the bottom left.
import ../bonds { Bond, Character, Pair }
import ./point { Point }

const wrist = Point { x: -278.0, y: 208.0 }
const tilt = 52.0

// Where the string goes round each finger of an upright hand whose wrist is at the origin.
pub table Finger | x: F64 | y: F64 | lean: Int {
  thumb          | -64.0  | -74.0  | -42
  index          | -34.5  | -138.0 | -10
  middle         | -1.0   | -152.0 | 0
  ring           | 30.5   | -140.0 | 11
  little         | 57.0   | -111.0 | 27
}

// What to multiply by to mirror the bottom left corner onto a character's own.
pub fn mirror(character: Character) -> Point {
  Point {
    x: if character % 2 == 0 { 1.0 } else { -1.0 },
    y: if character < 2 { -1.0 } else { 1.0 },
  }
}

pub fn hand_transform(character: Character) -> Text {
  "scale({mirror(character).svg()}) translate({wrist.svg()}) rotate({tilt})"
}

fn anchor(character: Character, finger: Finger, edge: F64) -> Point {
  at = Point { x: finger.x + edge, y: finger.y }.rotated(tilt).moved(wrist.x, wrist.y)
  Point { x: at.x * mirror(character).x, y: at.y * mirror(character).y }
}

type Span = across | down | diagonal

table span(pair: Pair) -> Span {
  Pair { low: 0, high: 1 } or Pair { low: 2, high: 3 } => :across
  Pair { low: 0, high: 2 } or Pair { low: 1, high: 3 } => :down
  else => :diagonal
}

// The two places where a character holds the loop that they share with someone.
fn grip(character: Character, pair: Pair) -> (Point, Point) {
  match span(pair) {
    :across => (anchor(character, :ring, 0.0), anchor(character, :little, 0.0))
    :down => (anchor(character, :thumb, 0.0), anchor(character, :index, 0.0))
    :diagonal => {
      edge = 8.0 * mirror(character).y
      (anchor(character, :middle, edge), anchor(character, :middle, -edge))
    }
  }
}

// How far the middle of a string is from the straight line. An upright string can't hang, so it
// bows.
fn droop(pair: Pair, bond: Bond) -> Point {
  depth = if bond is :slack | :frayed { 34.0 } else { 0.0 }
  match span(pair) {
    :down => Point { x: -depth * mirror(pair.low).x, y: depth }
    :across => Point { x: 0.0, y: depth }
    :diagonal => Point { x: 0.0, y: depth * 1.4 }
  }
}

fn curve(from: Point, through: Point, to: Point) -> Text {
  control = from.toward(to, 0.5).toward(through, 2.0)
  "M {from.svg()} Q {control.svg()} {to.svg()}"
}

// A loop always has four strands, so that CSS can move it smoothly from one bond to another. Two of
// them lie on top of the others until the pair are close enough to cross them.
pub fn strands(pair: Pair, bond: Bond) -> List<Text> {
  (near_a, near_b) = grip(pair.low, pair)
  (far_a, far_b) = grip(pair.high, pair)
  (cross_a, cross_b) = if bond is :close | :knotted { (far_b, far_a) } else { (far_a, far_b) }
  sag = droop(pair, bond)
  [(near_a, far_a), (near_b, far_b), (near_a, cross_a), (near_b, cross_b)].map(((from, to)) => {
    middle = if bond == :knotted { along(pair, 0.5) } else { from.toward(to, 0.5) }
    curve(from, middle.moved(sag.x, sag.y), to)
  })
}

fn along(pair: Pair, share: F64) -> Point {
  (near_a, near_b) = grip(pair.low, pair)
  (far_a, far_b) = grip(pair.high, pair)
  near_a.toward(near_b, 0.5).toward(far_a.toward(far_b, 0.5), share)
}

// Where a loop's knot and its label go. The diagonals cross in the middle, so theirs are higher up.
pub fn tag_point(pair: Pair, bond: Bond) -> Point {
  sag = droop(pair, bond)
  along(pair, if span(pair) == :diagonal { 0.28 } else { 0.5 }).moved(sag.x, sag.y)
}
