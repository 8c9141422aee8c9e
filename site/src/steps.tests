// Steps that the page tests share. Ada is the first player, and Ben is the second.
import json
import test_tabs { BrowserTab, css, open_tab, wait }
import ./game { none_for_either }
import ./hopes { Hope }
import ./map { Scene }
import ./players { Both }
import ./saved_form { Saved, SavedGame }
import ./shelf { Book }
import ./story { Offer }

pub fn sit_down() -> BrowserTab {
  tab = open_tab("/")
  tab.type("First player", "Ada")
  tab.type("Second player", "Ben")
  tab.click("Deal the hopes")
  tab
}

pub fn show_hope(tab: BrowserTab, name: Str) {
  wait(1s)
  tab.click("I’m {name}. Show my hope")
}

// Returns the wish that the player saw.
pub fn draw(tab: BrowserTab, name: Str) -> Text {
  tab.click("{name}, draw your hope")
  show_hope(tab, name)
  wish = tab.texts(css(".wish")).join(" and ")
  tab.click("Hide my hope")
  wish
}

pub fn begin_story() -> BrowserTab {
  tab = sit_down()
  _ = draw(tab, "Ada")
  _ = draw(tab, "Ben")
  tab
}

// The deal is fixed by way of a saved game.
pub fn begin_with_hopes(adas: Hope, bens: Hope, at: Screen = :opening) -> BrowserTab {
  tab = open_tab("/")
  resume(tab, saved_at(at, hopes: Both { first: adas, second: bens }))
  tab
}

pub fn saved_game(tab: BrowserTab) -> SavedGame {
  text = tab.stored(:session, "sitting") else panic("the sitting is saved")
  json.decode<Saved>(text).playing else panic("a game is saved")
}

// The events that are chosen and refused in a story that ends with Ines leaving, the house kept,
// and a wedding.
pub const wedding_story = [
  ("A third letter", "A room to let"),
  ("One candle", "Counting buckets"),
  ("Father’s fiddle", "A cottage for two"),
  ("A note in the lid", "Two fares"),
  ("Asked again", "The timetable"),
  ("Rice on the jetty", "Four winds"),
]

// The same story as a save has it, where any tale can tell it.
fn wedding_turns() -> List<(Offer, Scene)> {
  wedding_story.map(((chosen, refused)) => {
    (one, other) = (scene_titled(chosen), scene_titled(refused))
    (Offer { left: min(one, other), right: max(one, other) }, one)
  })
}

fn scene_titled(title: Str) -> Scene {
  Book.tern_point.tale().events.find_where(event => event.title == title)
    else panic("Tern Point has this event")
}

// Points along the way to the wedding.
pub table Screen | players_drawn: Int | turns_played: Int {
  home           | 0                  | 0
  dealt          | 0                  | 0
  drawing        | 1                  | 0
  opening        | 2                  | 0
  offering       | 2                  | 2
  choosing       | 2                  | 3
  guessing       | 2                  | 6
  guessed        | 2                  | 6
  revealed       | 2                  | 6
}

// What a tab has saved once it has reached this screen. Both players have held `hunch` throughout.
pub fn saved_at(
  screen: Screen,
  names: Both<Text> = Both { first: "Ada", second: "Ben" },
  hopes: Both<Hope> = Both { first: :stays, second: :kept },
  book: Book = :tern_point,
  hunch: Hope? = none,
  put_back: Both<Hope?> = none_for_either,
) -> Text {
  guesses: Both<Hope?> = Both { first: :love, second: :sold }
  playing = SavedGame {
    hopes,
    has_drawn: Both { first: screen.players_drawn >= 1, second: screen.players_drawn == 2 },
    turns: wedding_turns()[..screen.turns_played],
    offer: if screen == :choosing { wedding_turns()[screen.turns_played].0 } else { none },
    revealed_guesses: if screen == :revealed { guesses } else { none },
    hidden_guesses: if screen == :guessed { guesses } else { none },
    hunches: Both { first: hunch, second: hunch },
    past_hunches: List.filled(2 * screen.turns_played + Int(screen == :choosing), hunch),
    put_back,
  }

  json.encode(Saved { names, book, playing: if screen == :home { none } else { playing } })
}

pub fn resume(tab: BrowserTab, saved: Str) {
  tab.store(:session, "sitting", saved, is_heard: false)
  tab.reload()
}

pub fn reload_unchanged(tab: BrowserTab) {
  before = tab.screen()
  tab.reload()
  expect tab.screen() == before
}

pub fn mark(tab: BrowserTab, title: Str) { tab.click(css(".event .title", text: title)) }

pub fn offer(tab: BrowserTab, one: Str, other: Str) {
  mark(tab, one)
  mark(tab, other)
  tab.click(css(".move .go"))
}

// One player offers two events, and the other chooses the first of them.
pub fn play(tab: BrowserTab, chosen: Str, refused: Str) {
  offer(tab, chosen, refused)
  mark(tab, chosen)
  tab.click("Let it happen")
}

pub fn finish_with_hopes(adas: Hope, bens: Hope) -> BrowserTab {
  tab = begin_with_hopes(adas, bens)
  for (chosen, refused) in wedding_story { play(tab, chosen, refused) }
  tab
}

pub fn open_guess(tab: BrowserTab, name: Str) {
  tab.click(css(".guessers button", showing: name))
  wait(1s)
  tab.click("I’m {name}. Show my guess")
}

pub fn guess(tab: BrowserTab, name: Str, label: Str) {
  open_guess(tab, name)
  tab.click(label)
  tab.click("Hide my guess")
}

// The button is where "Hide my guess" was, so a press straight after that would be ignored.
pub fn turn_over(tab: BrowserTab) {
  wait(2s)
  tab.click("Turn over the hopes")
}

pub fn guess_and_reveal(tab: BrowserTab, adas: Str, bens: Str) {
  guess(tab, "Ada", adas)
  guess(tab, "Ben", bens)
  turn_over(tab)
}

pub fn guess_anything_and_reveal(tab: BrowserTab) {
  for name in ["Ada", "Ben"] {
    open_guess(tab, name)
    tab.click(css(".choices button:first-child"))
    tab.click("Hide my guess")
  }

  turn_over(tab)
}

pub fn open_hope(tab: BrowserTab, name: Str) {
  tab.click("{name}’s hope")
  show_hope(tab, name)
}

// The ways that a private card goes, other than by its button.
pub type WayToGo = escape | time_runs_out | reload | leaving_the_tab

pub fn put_away(tab: BrowserTab, way: WayToGo, time_left: Duration = 30s) {
  match way {
    :escape => tab.press("escape")
    :time_runs_out => wait(time_left)
    :reload => tab.reload()
    :leaving_the_tab => {
      tab.hide()
      tab.show()
    }
  }
}

// Marks a hunch, or clears it if it's marked already.
pub fn press_hunch(tab: BrowserTab, name: Str, label: Str) {
  open_hope(tab, name)
  tab.click(label)
  tab.click("Hide my hope")
}

// Opens this player's hope before the story, whether or not they've drawn.
pub fn open_early_hope(tab: BrowserTab, name: Str) {
  tab.click(css(".back", showing: name))
  show_hope(tab, name)
}

pub fn expect_neither_card_to_offer_another(tab: BrowserTab) {
  for name in ["Ada", "Ben"] {
    open_hope(tab, name)
    expect not tab.is_visible("Draw another") and not tab.screen().contains("put back")
    tab.click("Hide my hope")
  }
}

pub fn expect_both_cards_to_offer_another(tab: BrowserTab) {
  for name in ["Ada", "Ben"] {
    open_early_hope(tab, name)
    expect tab.is_visible("Draw another") and not tab.screen().contains("put back")
    tab.click("Hide my hope")
  }
}
