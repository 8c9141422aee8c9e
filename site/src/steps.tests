// Steps that the page tests share. Ada is the first player, and Ben is the second.
import json { Json }
import test_tabs { BrowserTab, css, open_tab, wait }
import ./game { SavedGame }

pub fn sit_down() -> BrowserTab {
  tab = open_tab("/")
  tab.type("First player", "Ada")
  tab.type("Second player", "Ben")
  tab.click("Deal the hopes")
  tab
}

pub fn show_hope(tab: BrowserTab, name: Str) {
  wait(1s)
  tab.click("I’m {name}. Show my hope")
}

// Returns the wish that the player saw.
pub fn draw(tab: BrowserTab, name: Str) -> Text {
  tab.click("{name}, draw your hope")
  show_hope(tab, name)
  wish = tab.texts(css(".wish")).join(" and ")
  tab.click("Hide my hope")
  wish
}

pub fn begin_story() -> BrowserTab {
  tab = sit_down()
  _ = draw(tab, "Ada")
  _ = draw(tab, "Ben")
  tab
}

// The deal is fixed by way of a saved game.
pub fn begin_with_hopes(adas: Str, bens: Str) -> BrowserTab {
  tab = open_tab("/")
  hopes = json.fill(`{"first": ?, "second": ?}`, adas, bens)
  game = `{"hopes": ` + hopes + `, "has_drawn": {"first": true, "second": true}, "turns": []}`
  tab.store(
    :session,
    "sitting",
    `{"names": {"first": "Ada", "second": "Ben"}, "playing": ` + game + "}",
  )
  tab.reload()
  tab
}

data Stored { playing: SavedGame }
Stored is Json

pub fn saved_game(tab: BrowserTab) -> SavedGame {
  json.decode<Stored>(tab.stored(:session, "sitting") else panic("a game is saved")).playing
}

pub fn mark(tab: BrowserTab, title: Str) { tab.click(css(".event .title", text: title)) }

pub fn offer(tab: BrowserTab, one: Str, other: Str) {
  mark(tab, one)
  mark(tab, other)
  tab.click(css(".move .go"))
}

// One player offers two events, and the other chooses the first of them.
pub fn play(tab: BrowserTab, chosen: Str, refused: Str) {
  offer(tab, chosen, refused)
  mark(tab, chosen)
  tab.click("Let it happen")
}

// The events that are chosen and refused in a story that ends with Ines leaving, the house kept,
// and a wedding.
pub const wedding_story = [
  ("A third letter", "A room to let"),
  ("One candle", "Counting buckets"),
  ("Father’s fiddle", "A cottage for two"),
  ("A note in the lid", "Two fares"),
  ("Asked again", "The timetable"),
  ("Rice on the jetty", "Four winds"),
]

pub fn finish_with_hopes(adas: Str, bens: Str) -> BrowserTab {
  tab = begin_with_hopes(adas, bens)
  for (chosen, refused) in wedding_story { play(tab, chosen, refused) }
  tab
}
