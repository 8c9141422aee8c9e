// The rules, as the page tells them.
import test_tabs { css, open_tab }
import ./steps { begin_story, begin_with_hopes, mark }

with test_tabs

test "the first screen and \"How to play\" both say what winning takes" {
  rule = "Winning takes both hopes coming true, and both guesses being right."
  expect open_tab("/").has_text(css(".rules"), rule)
  tab = begin_story()
  tab.click("How to play")
  expect tab.has_text(css("dialog .rules"), rule)
}

test "\"How to play\" explains hunches, and draws each of the five kinds of string" {
  tab = begin_story()
  tab.click("How to play")
  expect tab.has_text(css("dialog .rules"), "you may mark a hunch")
  kinds: List<Text> = ["frayed", "slack", "steady", "close", "knotted"]
  expect tab.texts(css(".string-key li")) == kinds
  for kind in kinds {
    expect tab.texts(css(".string-key li:has(.loop.{kind})")) == [kind]
  }
}

test "\"How to play\" says that a hope can be put back" {
  tab = begin_with_hopes(:leaves, :kept, at: :dealt)
  tab.click("How to play")
  expect tab.has_text(css("dialog .rules"), "you may put yours back and draw another, once.")
}

test "reading the rules halfway through an offer doesn't lose it" {
  tab = begin_story()
  mark(tab, "A room to let")
  tab.click("How to play")
  expect tab.is_visible("Read each other")
  tab.click("Close")
  expect tab.texts(css("[aria-pressed=true] .title")) == ["A room to let"]
}
