// The words that a tale puts on the map.
import ./bonds { Bond, Pair, Tug, bond_after }
import ./hopes { Hope, Question }
import ./map { Scene }

pub data Person { name: Text, role: Text }

// A hope's `label` is short enough for a tag, and its `wish` is the sentence on its card.
pub data Wording { label: Text, wish: Text }

// A chapter's setting happens whichever event is chosen. That doesn't stop an event from clashing
// with an earlier one, so each has to be read against all that can follow it on the map.
pub data Chapter { title: Text, setting: Text }

pub data Event { title: Text, text: Text, tugs: List<Tug> }

// `questions` and `hopes` are in the order of their types' cases. There's a chapter for each turn,
// and an event for each scene.
pub data Tale {
  title: Text = "",
  blurb: Text = "",
  cast: List<Person> = [],
  questions: List<Text> = [],
  hopes: List<Wording> = [],
  chapters: List<Chapter> = [],
  events: List<Event> = [],
}

pub fn Tale.asks(self, question: Question) -> Str { @questions[Int(question)] }

pub fn Tale.label(self, hope: Hope) -> Str { @hopes[Int(hope)].label }

pub fn Tale.wish(self, hope: Hope) -> Str { @hopes[Int(hope)].wish }

pub fn Tale.title_of(self, scene: Scene) -> Str { @events[scene].title }

pub fn Tale.names(self, pair: Pair) -> Text { "{@cast[pair.low].name} and {@cast[pair.high].name}" }

pub fn Tale.bond(self, pair: Pair, path: [Scene]) -> Bond {
  bond_after(path.flat_map(scene => @events[scene].tugs), pair)
}

// What an event would make of the strings that it tugs, if it came next after `path`.
pub fn Tale.foretell(self, path: [Scene], scene: Scene) -> Text {
  var clauses = List<Text>()
  for i, tug in @events[scene].tugs {
    verb = if i == 0 { " would be" } else { "" }
    clauses.push("{@names(tug.pair)}{verb} {@bond(tug.pair, path + [scene]).name}")
  }

  clauses.join(", and ") + "."
}
