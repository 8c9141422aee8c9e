// Steps that the page tests share. Ada is the first player, and Ben is the second.
import json
import test_tabs { BrowserTab, css, open_tab, wait }
import ./hopes { Hope }
import ./map { Scene }
import ./players { Both }
import ./saved_form { Saved, SavedGame }
import ./shelf { Book }
import ./story { Offer }

pub fn sit_down() -> BrowserTab {
  tab = open_tab("/")
  tab.type("First player", "Ada")
  tab.type("Second player", "Ben")
  tab.click("Deal the hopes")
  tab
}

pub fn show_hope(tab: BrowserTab, name: Str) {
  wait(1s)
  tab.click("I’m {name}. Show my hope")
}

// Returns the wish that the player saw.
pub fn draw(tab: BrowserTab, name: Str) -> Text {
  tab.click("{name}, draw your hope")
  show_hope(tab, name)
  wish = tab.texts(css(".wish")).join(" and ")
  tab.click("Hide my hope")
  wish
}

pub fn begin_story() -> BrowserTab {
  tab = sit_down()
  _ = draw(tab, "Ada")
  _ = draw(tab, "Ben")
  tab
}

// The deal is fixed by way of a saved game.
pub fn begin_with_hopes(adas: Str, bens: Str, has_drawn: Bool = true) -> BrowserTab {
  tab = open_tab("/")
  hopes = json.fill(`{"first": ?, "second": ?}`, adas, bens)
  drawn = json.fill(`{"first": ?, "second": ?}`, has_drawn, has_drawn)
  game = `{"hopes": ` + hopes + `, "has_drawn": ` + drawn + `, "turns": []}`
  tab.store(
    :session,
    "sitting",
    `{"names": {"first": "Ada", "second": "Ben"}, "playing": ` + game + "}",
  )
  tab.reload()
  tab
}

pub fn saved_game(tab: BrowserTab) -> SavedGame {
  text = tab.stored(:session, "sitting") else panic("the sitting is saved")
  json.decode<Saved>(text).playing else panic("a game is saved")
}

pub table Screen | turns_played: Int {
  home           | 0
  drawing        | 0
  offering       | 2
  choosing       | 3
  guessing       | 6
  guessed        | 6
  revealed       | 6
}

// The turns of `wedding_story`.
const wedding_turns: List<(Offer, Scene)> = [
  (Offer { left: 2, right: 4 }, 4),
  (Offer { left: 8, right: 10 }, 10),
  (Offer { left: 11, right: 16 }, 11),
  (Offer { left: 17, right: 18 }, 17),
  (Offer { left: 26, right: 27 }, 26),
  (Offer { left: 35, right: 36 }, 35),
]

// What a tab has saved once it has reached this screen. Both players have held `hunch` throughout.
pub fn saved_at(
  screen: Screen,
  names: Both<Text> = Both { first: "Ada", second: "Ben" },
  hopes: Both<Hope> = Both { first: :stays, second: :kept },
  book: Book = :tern_point,
  hunch: Hope? = none,
  put_back: Both<Hope?> = Both { first: none, second: none },
) -> Text {
  guesses: Both<Hope?> = Both { first: :love, second: :sold }
  game = SavedGame {
    hopes,
    has_drawn: Both { first: true, second: screen != :drawing },
    turns: wedding_turns[..screen.turns_played],
    offer: if screen == :choosing { wedding_turns[screen.turns_played].0 } else { none },
    revealed_guesses: if screen == :revealed { guesses } else { none },
    hidden_guesses: if screen == :guessed { guesses } else { none },
    hunches: Both { first: hunch, second: hunch },
    past_hunches: List.filled(2 * screen.turns_played + Int(screen == :choosing), hunch),
    put_back,
  }

  json.encode(Saved { names, book, playing: if screen == :home { none } else { game } })
}

pub fn resume(tab: BrowserTab, saved: Str) {
  tab.store(:session, "sitting", saved, is_heard: false)
  tab.reload()
}

pub fn reload_unchanged(tab: BrowserTab) {
  before = tab.screen()
  tab.reload()
  expect tab.screen() == before
}

pub fn mark(tab: BrowserTab, title: Str) { tab.click(css(".event .title", text: title)) }

pub fn offer(tab: BrowserTab, one: Str, other: Str) {
  mark(tab, one)
  mark(tab, other)
  tab.click(css(".move .go"))
}

// One player offers two events, and the other chooses the first of them.
pub fn play(tab: BrowserTab, chosen: Str, refused: Str) {
  offer(tab, chosen, refused)
  mark(tab, chosen)
  tab.click("Let it happen")
}

// The events that are chosen and refused in a story that ends with Ines leaving, the house kept,
// and a wedding.
pub const wedding_story = [
  ("A third letter", "A room to let"),
  ("One candle", "Counting buckets"),
  ("Father’s fiddle", "A cottage for two"),
  ("A note in the lid", "Two fares"),
  ("Asked again", "The timetable"),
  ("Rice on the jetty", "Four winds"),
]

pub fn finish_with_hopes(adas: Str, bens: Str) -> BrowserTab {
  tab = begin_with_hopes(adas, bens)
  for (chosen, refused) in wedding_story { play(tab, chosen, refused) }
  tab
}

pub fn open_guess(tab: BrowserTab, name: Str) {
  tab.click(css(".guessers button", showing: name))
  wait(1s)
  tab.click("I’m {name}. Show my guess")
}

pub fn guess(tab: BrowserTab, name: Str, label: Str) {
  open_guess(tab, name)
  tab.click(label)
  tab.click("Hide my guess")
}

// The button is where "Hide my guess" was, so a press straight after that would be ignored.
pub fn turn_over(tab: BrowserTab) {
  wait(2s)
  tab.click("Turn over the hopes")
}

// For a test that doesn't mind what's guessed.
pub fn guess_and_turn_over(tab: BrowserTab) {
  for name in ["Ada", "Ben"] {
    open_guess(tab, name)
    tab.click(css(".choices button:first-child"))
    tab.click("Hide my guess")
  }

  turn_over(tab)
}

pub fn open_hope(tab: BrowserTab, name: Str) {
  tab.click("{name}’s hope")
  show_hope(tab, name)
}

// Marks a hunch, or clears it if it's marked already.
pub fn press_hunch(tab: BrowserTab, name: Str, label: Str) {
  open_hope(tab, name)
  tab.click(label)
  tab.click("Hide my hope")
}
