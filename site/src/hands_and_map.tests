// The two drawings on the shared screen: the string between four hands, and the story's map.
import test_tabs { css, open_tab }
import ./steps { begin_story, mark, offer, play }

with test_tabs

test "the opening's relationships are strung between four hands" {
  tab = open_tab("/")
  expect tab.count(css(".hand")) == 4
  expect tab.count(css(".loop.steady")) == 4
  expect tab.texts(css(".tag")) == ["close", "slack"]
}

test "each hand has its character's name, in the corner where their string ends" {
  tab = open_tab("/")
  expect tab.texts(css(".name[x^='-'][y^='-']")) == ["Ines the sister"]
  expect tab.texts(css(".name"))
    == ["Ines the sister", "Tomas the brother", "Marit their mother", "Abel the ferryman"]
}

test "marking an event tries it on the string, and unmarking it lets go" {
  tab = begin_story()
  offer(tab, "A man with a tape measure", "A room to let")
  before = tab.attribute(css(".cradle"), "aria-label")
  mark(tab, "A man with a tape measure")
  expect tab.attribute(css(".cradle"), "aria-label")
    == "Ines and Tomas: close. Ines and Marit: steady. Ines and Abel: steady. "
      + "Tomas and Marit: slack. Tomas and Abel: steady. Marit and Abel: frayed."
  expect tab.count(css(".loop.frayed")) == 1
  mark(tab, "A man with a tape measure")
  expect tab.attribute(css(".cradle"), "aria-label") == before
}

test "a card says what the hands then show, whichever card is marked meanwhile" {
  tab = begin_story()
  for (chosen, refused) in steps.wedding_story[..5] { play(tab, chosen, refused) }
  offer(tab, "Rice on the jetty", "Four winds")
  mark(tab, "Four winds")
  expect tab.texts(css(".tugs")) == [
    "Marit and Abel would be knotted, and Tomas and Abel close.",
    "Marit and Abel would be frayed, and Ines and Tomas frayed.",
  ]
  expect tab.texts(css(".tag")) == ["frayed", "frayed"]
}

test "the map lights the endings that the options, or the marked one, can still reach" {
  tab = begin_story()
  expect tab.count(css(".ending.bright")) == 9
  play(tab, "A third letter", "A room to let")
  play(tab, "One candle", "Counting buckets")
  play(tab, "Father’s fiddle", "The wrong chair")
  play(tab, "A note in the lid", "Two fares")
  offer(tab, "Asked again", "The timetable")
  expect tab.texts(css(".ending.bright"))
    == ["Rice on the jetty", "Four winds", "The new pilot", "The long table"]
  mark(tab, "The timetable")
  expect tab.texts(css(".ending.bright")) == ["Rice on the jetty", "Four winds", "The new pilot"]
  expect tab.texts(css(".pin.marked")) == ["B"]
    and tab.texts(css("[aria-pressed=true] .letter")) == ["B"]
}

test "wherever the map is, all nine beads are named, without help from the story's own tags" {
  tab = open_tab("/")
  steps.resume(tab, steps.saved_at(steps.Screen.all[each(0..steps.Screen.all.size)]))
  named = Set.of(tab.texts(css(":not(.leanings) > .hope-tag")))
  expect tab.count(css(".map")) == 0 or named.size == 9
}
