// Offering and choosing events, and the story so far.
import test_tabs { css }
import ./steps { begin_story, begin_with_hopes, mark, offer, play }

with test_tabs

test "a player receives just the two events that were offered, and then offers the next two" {
  tab = begin_story()
  expect tab.texts(css(".prompt h2")) == ["Ben, pick two to offer Ada"]
  offer(tab, "A third letter", "A room to let")
  expect tab.texts(css(".prompt h2")) == ["Ada, your turn to hold it. Which happens?"]
  expect tab.texts(css(".event .title")) == ["A room to let", "A third letter"]
  expect tab.texts(css(".event .hope-tag"))
    == ["Ines leaves", "House shared", "Ines stays", "A romance"]
  expect tab.is_disabled("Let it happen")
  mark(tab, "A third letter")
  tab.double_click("Let it happen")
  expect tab.texts(css(".prompt h2")) == ["Ada, pick two to offer Ben"]
  expect tab.texts(css(".eyebrow")) == ["Ada chose", "Turn 1 of 6"]
  expect tab.texts(css(".event .title"))
    == ["Ines takes the wheel", "Counting buckets", "School on the stairs", "One candle"]
  offer(tab, "One candle", "Counting buckets")
  expect tab.texts(css(".prompt h2")) == ["Ben, your turn to hold it. Which happens?"]
  expect tab.texts(css(".eyebrow")) == ["Ada chose", "Turn 2 of 6"]
}

test "an offer needs exactly two cards" {
  tab = begin_story()
  mark(tab, "A room to let")
  expect tab.is_disabled("Pass the string to Ada")
  mark(tab, "An open return")
  mark(tab, "A third letter")
  expect tab.texts(css("[aria-pressed=true] .title")) == ["An open return", "A third letter"]
  mark(tab, "A third letter")
  expect tab.is_disabled("Pass the string to Ada")
}

test "from the third turn, a card names the endings that it rules out" {
  tab = begin_story()
  play(tab, "A third letter", "A room to let")
  expect tab.count(css(".closes")) == 0
  play(tab, "One candle", "Counting buckets")
  offer(tab, "Father’s fiddle", "The wrong chair")
  expect tab.texts(css(".closes")) == [
    "Rules out: Postcards in the hall · The open door",
    "Rules out: Room on the sofa · The boatyard",
  ]
}

test "the story so far says what each player chose, turned down and held back" {
  tab = begin_story()
  play(tab, "A third letter", "A room to let")
  play(tab, "One candle", "Counting buckets")
  tab.click("Story so far")
  expect tab.texts(css(".journal h3")) == ["1. The letters", "2. The storm"]
  expect tab.texts(css(".clue")) == [
    "Ben held back A man with a tape measure",
    "Ben held back An open return",
    "Ada turned down A room to let",
    "Ada chose A third letter",
    "Ada held back Ines takes the wheel",
    "Ada held back School on the stairs",
    "Ben turned down Counting buckets",
    "Ben chose One candle",
  ]
}

test "marking the other event of a choice lets go of the first" {
  tab = begin_with_hopes(:leaves, :kept)
  offer(tab, "A room to let", "A third letter")
  for title in ["A room to let", "A third letter"] { mark(tab, title) }
  expect tab.texts(css("[aria-pressed=true] .title")) == ["A third letter"]
  tab.click("Let it happen")
  expect tab.texts(css(".latest h2, .prompt h2"))
    == ["A third letter", "Ada, pick two to offer Ben"]
}
