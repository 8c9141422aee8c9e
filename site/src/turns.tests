// Offering and choosing events.
import test_tabs { css }
import ./steps { begin_with_hopes, mark, offer }

with test_tabs

test "marking the other event of a choice lets go of the first" {
  tab = begin_with_hopes(:leaves, :kept)
  offer(tab, "A room to let", "A third letter")
  for title in ["A room to let", "A third letter"] { mark(tab, title) }
  expect tab.texts(css("[aria-pressed=true] .title")) == ["A third letter"]
  tab.click("Let it happen")
  expect tab.texts(css(".latest h2, .prompt h2"))
    == ["A third letter", "Ada, pick two to offer Ben"]
}
