import json { Json }
import unicode

pub type Player = first | second

pub table Player.other(self) -> Player {
  :first  => :second
  :second => :first
}

// One value for each player.
pub data Both<T> { first: T, second: T }
Both<T: Json> is Json

pub fn Both.of(self, player: Player) -> edit T {
  match player {
    :first => @first
    :second => @second
  }
}

// The page says whose turn it is, and who has to look away, so the two names must never be blank or
// the same.
pub fn shown_name(typed: Both<Text>, player: Player) -> Text {
  name = typed_or_default(typed, player)
  is_taken = as_read(name) == as_read(typed_or_default(typed, player.other()))
  if is_taken { "{name} {Int(player) + 1}" } else { name }
}

pub proof fn names_tell_the_players_apart(typed: Both<Text>) {
  claim shown_name(typed, :first) != shown_name(typed, :second)
  claim every player: Player { not shown_name(typed, player).is_empty() }
}

fn typed_or_default(typed: Both<Text>, player: Player) -> Text {
  name = unicode.trim(typed.of(player))

  // The second test covers the first, but the proof that no name is empty needs both.
  is_blank = name.is_empty() or as_read(name).is_empty()
  if is_blank { "Player {Int(player) + 1}" } else { name }
}

// A name without what a reader would pass over: its case, extra spaces and unseen marks, and the
// way that a letter was typed.
fn as_read(name: Str) -> Text {
  var seen = ""
  for letter in name.chars {
    if not unicode.is_default_ignorable(letter) { seen.push_char(letter) }
  }

  unicode.name_key(unicode.words(unicode.nfkc(seen)).join(" "))
}

expect shown_name(Both { first: " Ada ", second: "" }, :first) == "Ada"
expect shown_name(Both { first: "Ada", second: " " }, :second) == "Player 2"
expect shown_name(Both { first: "\u{3000}\u{a0}", second: "" }, :first) == "Player 1"
expect shown_name(Both { first: "Sam\u{a0}", second: "Sam" }, :first) == "Sam 1"
expect shown_name(Both { first: "Sam", second: "sam" }, :second) == "sam 2"
