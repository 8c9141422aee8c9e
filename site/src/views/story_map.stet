// The map as a web of string, which the story crosses from the middle to the rim.
import icons { Icon }
import ../map { Scene }
import ../sitting
import ../story { Story, Turn }
import ./point { Point }
import ./tags

// How far out each ring is, and how far round it's turned, in scenes, to lie between its exits.
const ring_radii = [0.0, 40.0, 76.0, 109.0, 142.0, 175.0, 208.0]
const ring_shifts = [0.0, 0.25, 0.5, 0.0, 0.0, 0.0, 0.0]
const bead_radius = 238.0
const title_radius = 275.0

// The angle between an ending's beads, in degrees.
const bead_spacing = 9.4

fn bearing(scene: Scene) -> F64 {
  ring = map.scenes_in(map.ring(scene))
  (F64(scene - ring[0]) + ring_shifts[map.ring(scene)]) * 360.0 / F64(ring.size)
}

fn polar(radius: F64, degrees: F64) -> Point { Point { x: 0.0, y: -radius }.rotated(degrees) }

fn place(scene: Scene) -> Point { polar(ring_radii[map.ring(scene)], bearing(scene)) }

fn line(scenes: [Scene]) -> Text { "M " + scenes.map(scene => place(scene).svg()).join(" L ") }

// All that can follow from the `lit` scenes is bright, and the rest is dim. The children are drawn
// on top.
pub view StoryMap(told: Story, lit: [Scene], children: view()) {
  bright = List.filled_by(map.scene_count, scene => lit.any(from => map.leads_to(from, scene)))
  open = map.endings.filter(ending => bright[ending]).map(ending => sitting.words.title_of(ending))

  <svg
    class="map"
    viewBox="-296 -296 592 592"
    role="img"
    aria-label="The story’s map, leading to: {open.join(", ")}"
  >
    for scene in 0..map.scene_count {
      <g class="fork" class.bright={bright[scene]}>
        <path d={map.exits(scene).map(next => line([scene, next])).join(" ")}/>
        <circle cx={place(scene).x} cy={place(scene).y} r="4"/>
      </g>
    }
    for ending in map.endings {
      <Ending scene={ending} is_bright={bright[ending]}/>
    }
    <path class="told" d={line(told.path())}/>
    <circle class="played" r="7"/>
    for turn in told.turns key turn.chosen {
      <circle
        class="played {turn.player.name}"
        cx={place(turn.chosen).x}
        cy={place(turn.chosen).y}
        r="9"
      />
    }
    children()
  </svg>
}

// An ending is three beads, one for each hope that it grants, under its title.
view Ending(scene: Scene, is_bright: Bool) {
  <g class="ending" class.bright={is_bright}>
    for i, hope in map.leanings(scene) key hope {
      at = polar(bead_radius, bearing(scene) + F64(i - 1) * bead_spacing)
      <g class="bead {hope.question.name} {hope.name}" transform="translate({at.svg()})">
        <title>{sitting.words.label(hope)}</title>
        <circle r="18.5"/>
        <Icon name={tags.icon(hope)} x="-12" y="-12"/>
      </g>
    }
    <path id="rim-{scene}" d={title_arc(bearing(scene))}/>
    <text>
      <textPath href="#rim-{scene}" startOffset="50%">{sitting.words.title_of(scene)}</textPath>
    </text>
  </g>
}

// In the lower half the arc runs backward, so that its title isn't upside down.
fn title_arc(degrees: F64) -> Text {
  (radius, half, sweep) = if 100.0 < degrees < 260.0 {
    (title_radius + 11.0, -25.0, 0)
  } else {
    (title_radius, 25.0, 1)
  }

  (from, to) = (polar(radius, degrees - half), polar(radius, degrees + half))
  "M {from.svg()} A {radius} {radius} 0 0 {sweep} {to.svg()}"
}

// A way on from the current scene, with the letter that's on its card.
pub view Pin(from: Scene, scene: Scene, letter: Str, is_marked: Bool) {
  <g class="pin" class.marked={is_marked}>
    <path d={line([from, scene])}/>
    <g transform="translate({place(scene).svg()})"><circle r="15"/><text>{letter}</text></g>
  </g>
}

pub view MissedRoute(route: [Scene]) {
  <path class="missed" d={line(route)}/>
}

// A loop of gold round an ending's beads. It bends with the rim, to keep clear of the title.
pub view Agreement(scene: Scene) {
  <path class="agreement" d={loop_round_beads()} transform="rotate({bearing(scene).to_fixed(0)})"/>
}

fn loop_round_beads() -> Text {
  reach = 22.5
  (outer, inner) = (bead_radius + reach, bead_radius - reach)
  [
    "M {polar(outer, -bead_spacing).svg()}",
    "A {outer} {outer} 0 0 1 {polar(outer, bead_spacing).svg()}",
    "A {reach} {reach} 0 0 1 {polar(inner, bead_spacing).svg()}",
    "A {inner} {inner} 0 0 0 {polar(inner, -bead_spacing).svg()}",
    "A {reach} {reach} 0 0 1 {polar(outer, -bead_spacing).svg()}",
  ].join(" ")
}

pub view TurnMarker(turn: Turn, number: Int, is_ringed: Bool) {
  <g
    class="pin marked {turn.player.name}"
    class.ringed={is_ringed}
    transform="translate({place(turn.chosen).svg()})"
  >
    if is_ringed { <circle class="halo" r="17"/> }
    <circle r="12"/>
    <text>"{number}"</text>
  </g>
}
