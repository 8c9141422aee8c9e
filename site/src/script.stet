// Reads a tale from its script, at build time, so that a mistake in a script stops the build.
//
// A script is paragraphs. Each begins with a line such as "event: A title | sold love | Ann + Bo",
// and may go on with prose. An event has to name the leanings of its place on the map, which keeps
// the words and the map in step. Its tugs are "Ann + Bo", "Ann - Bo", or a bond, as in "Ann knotted
// Bo".
import ./bonds { Bond, Character, Pair, Pull, Tug }
import ./hopes { Hope, Question }
import ./map { Scene }
import ./tale { Chapter, Event, Person, Tale, Wording }

pub type BadScript = paragraph(heading: Text) | incomplete

pub fn read_tale(script: Str) -> Tale {
  var draft = Tale {}
  for paragraph in script.trim().split_text("\n\n") {
    (heading, prose) = paragraph.cut('\n')
    if not add_paragraph(edit draft, heading, (prose else "").replace("\n", " ")) {
      fail BadScript.paragraph(heading)
    }
  }

  if not is_complete(draft) { fail BadScript.incomplete }
  draft
}

fn is_complete(draft: Tale) -> Bool {
  draft.cast.size == 4
    and draft.questions.size == Question.all.size
    and draft.hopes.size == Hope.all.size
    and draft.events.size == map.scene_count
}

fn add_paragraph(edit draft: Tale, heading: Str, prose: Str) -> Bool {
  (kind, some(rest)) = heading.cut(':') else return false
  fields = rest.split('|').list().map(field => field.trim())
  match (kind, fields[..]) {
    ("tale", [title]) => {
      draft.title = title
      draft.blurb = prose
    }
    ("cast", [name, role]) => draft.cast.push(Person { name, role })
    ("question", [question]) => draft.questions.push(question)
    ("hope", [name, label]) if Hope.from_name(name) == Hope.all.get(draft.hopes.size) => {
      draft.hopes.push(Wording { label, wish: prose })
    }
    ("chapter", [title]) => draft.chapters.push(Chapter { title, setting: prose })
    ("event", [title, leanings, tugs]) if is_next_scene(draft, leanings) => {
      parsed = read_tugs(draft.cast, tugs) else return false
      draft.events.push(Event { title, text: prose, tugs: parsed })
    }
    else => return false
  }

  true
}

fn is_next_scene(draft: Tale, leanings: Str) -> Bool {
  scene = Scene.of(draft.events.size) else return false
  map.ring(scene) == draft.chapters.size
    and map.leanings(scene).map(hope => hope.name).join(" ") == leanings
}

fn read_tugs(cast: [Person], text: Str) -> List<Tug>? {
  var tugs = List<Tug>()
  for part in text.split(',') {
    [one_name, sign, other_name] = part.words().list() else return none
    one = try find_character(cast, one_name)
    other = try find_character(cast, other_name)
    if one == other { return none }
    tugs.push(Tug {
      pair: Pair { low: min(one, other), high: max(one, other) },
      pull: try read_pull(sign),
    })
  }

  tugs
}

fn find_character(cast: [Person], name: Str) -> Character? {
  Character.of(try cast.find_where(person => person.name == name))
}

fn read_pull(sign: Str) -> Pull? {
  match sign {
    "+" => Pull.closer
    "-" => Pull.apart
    else => Pull.settle(try Bond.from_name(sign))
  }
}
