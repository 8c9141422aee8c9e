// The hunches that a hope card offers.
import test_tabs { BrowserTab, css, wait }
import ./hopes { Hope }
import ./players { Both }
import ./steps {
  WayToGo, begin_with_hopes, offer, open_hope, play, press_hunch, put_away, resume, saved_at,
}

with test_tabs

fn marked_hunch(tab: BrowserTab) -> List<Text> { tab.texts(css("dialog [aria-pressed=true]")) }

// The whole screen while this player looks at their hope.
fn card_of(tab: BrowserTab, name: Str) -> Text {
  open_hope(tab, name)
  card = tab.screen()
  tab.click("Hide my hope")
  card
}

test "a card offers no hunches until both have drawn, or after the ending" {
  tab = steps.sit_down()
  for (button, name) in [
    ("Ada, draw your hope", "Ada"),
    ("Ada has drawn", "Ada"),
    ("Ben, draw your hope", "Ben"),
  ] {
    tab.click(button)
    steps.show_hope(tab, name)
    expect tab.texts(css("dialog button")) == ["Draw another", "Hide my hope"]
    tab.click("Hide my hope")
  }

  expect card_of(tab, "Ben").contains("Your hunch about Ada")
  resume(tab, saved_at(:guessing))
  open_hope(tab, "Ada")
  expect tab.texts(css("dialog button")) == ["Hide my hope"]
}

test "a hunch names its ending, shows nowhere else, and is still marked after a reload" {
  (tab, twin) = (begin_with_hopes(:leaves, :kept), begin_with_hopes(:leaves, :kept))
  open_hope(tab, "Ada")
  expect tab.texts(css(".hunch button"))
    == ["House kept", "House sold", "House shared", "A romance", "A friendship", "A farewell"]
  expect marked_hunch(tab).is_empty() and tab.texts(css(".outlook")) == [""]
  tab.click("House shared")
  expect tab.texts(css(".aim")) == ["Postcards in the hall grants both."]
  expect tab.texts(css(".prospects cite"))
    == ["A man with a tape measure", "A room to let", "An open return", "A third letter"]
  expect tab.texts(css(".prospects span")) == List.filled(4, "Keeps it open")
  tab.click("Hide my hope")
  expect tab.screen() == twin.screen() and card_of(tab, "Ben") == card_of(twin, "Ben")

  open_hope(tab, "Ada")
  tab.reload()
  expect tab.count(css("dialog")) == 0
  open_hope(tab, "Ada")
  expect marked_hunch(tab) == ["House shared"]
}

test "the card says which events keep a hunch's ending open, whether or not the hunch is right" {
  set_time_limit(120s)
  var bens_cards = List<Text>()
  for adas in [Hope.leaves, Hope.returns] {
    tab = begin_with_hopes(adas, :kept)
    press_hunch(tab, "Ada", "House shared")
    for (chosen, refused) in steps.wedding_story[..3] { play(tab, chosen, refused) }
    offer(tab, "A note in the lid", "Two fares")
    open_hope(tab, "Ada")
    expect tab.texts(css(".prospects cite, .prospects span"))
      == ["A note in the lid", "Rules it out", "Two fares", "Rules it out"]
    expect tab.is_visible("Out of reach")
    tab.click("Hide my hope")

    open_hope(tab, "Ben")
    tab.click("Ines returns")
    expect tab.texts(css(".aim")) == ["The first apple grants both."]
    expect tab.texts(css(".prospects cite, .prospects span"))
      == ["A note in the lid", "Rules it out", "Two fares", "Keeps it open"]
    bens_cards.push(tab.screen())
  }

  expect bens_cards[0] == bens_cards[1]
}

test "on the last turn only the ending itself keeps it open, and one that's held back doesn't" {
  tab = begin_with_hopes(:love, :kept)
  for (chosen, refused) in steps.wedding_story[..5] { play(tab, chosen, refused) }
  press_hunch(tab, "Ada", "Ines stays")
  open_hope(tab, "Ada")
  expect tab.texts(css(".open cite")) == ["The long table"] and tab.count(css(".prospects li")) == 3
  tab.click("Hide my hope")
  offer(tab, "Rice on the jetty", "Four winds")
  open_hope(tab, "Ada")
  expect tab.texts(css(".aim")) == ["The long table grants both. Out of reach"]
}

test "a hunch can be changed and cleared, halfway through an offer" {
  tab = begin_with_hopes(:leaves, :kept)
  steps.mark(tab, "A room to let")
  (before, blank) = (tab.screen(), card_of(tab, "Ben"))
  open_hope(tab, "Ben")
  for label in ["A romance", "Ines stays"] {
    tab.click(label)
    expect marked_hunch(tab) == [label] and tab.count(css(".prospects li")) == 4
  }

  tab.click("Ines stays")
  expect tab.screen() == blank
  tab.reload()
  expect tab.screen() == before and card_of(tab, "Ben") == blank
}

test "a card with a hunch is put away like any other, and marking one buys no time" {
  tab = begin_with_hopes(:leaves, :kept)
  before = tab.screen()
  open_hope(tab, "Ada")
  wait(20s)
  tab.click("A farewell")
  put_away(tab, WayToGo.all[each(0..WayToGo.all.size)], time_left: 10s)
  expect tab.screen() == before
  open_hope(tab, "Ada")
  expect marked_hunch(tab) == ["A farewell"]
}

test "a double click into the card marks no hunch" {
  tab = begin_with_hopes(:leaves, :kept)
  tab.resize(320, 568)
  tab.click("Ada’s hope")
  wait(1s)
  tab.double_click("I’m Ada. Show my hope")
  expect tab.count(css(".hunch")) == 1 and marked_hunch(tab).is_empty()
}

test "a new deal keeps no hunch from the last one" {
  tab = begin_with_hopes(:leaves, :kept)
  press_hunch(tab, "Ada", "A romance")
  for button in ["New story", "Drop it", "Deal the hopes"] { tab.click(button) }
  expect steps.saved_game(tab).hunches == Both { first: none, second: none }
}

test "a guessing card names its own player's last hunch, but marks nothing" {
  tab = begin_with_hopes(:leaves, :kept)
  press_hunch(tab, "Ada", "A romance")
  for (chosen, refused) in steps.wedding_story[..5] { play(tab, chosen, refused) }
  offer(tab, "Rice on the jetty", "Four winds")
  press_hunch(tab, "Ada", "House kept")
  steps.mark(tab, "Rice on the jetty")
  tab.click("Let it happen")
  for (name, named) in [("Ada", 1), ("Ben", 0)] {
    steps.open_guess(tab, name)
    expect tab.texts(css(".last-hunch"))
      == List.filled(named, "At the ending, your hunch was “House kept”.")
    expect tab.count(css("[aria-pressed=true]")) == 0
    tab.click("Hide my guess")
  }

  expect tab.is_visible("Ada and Ben have yet to guess.") and tab.is_disabled("Turn over the hopes")
}
