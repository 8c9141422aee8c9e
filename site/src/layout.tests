// Where things are on the screen. These run in Chromium.
import test_tabs { css, open_tab }
import ./players { Both }
import ./steps { resume, saved_at }

with test_tabs

test "a long name in the verdict fits a phone" {
  tab = open_tab("/")
  tab.resize(360, 640)
  resume(tab, saved_at(:revealed, names: Both { first: "Ada", second: "MOHAMMEDMAHMOUD" }))
  expect not tab.overflows_horizontally(css("html"))
}

test "the nine guesses fit the narrowest phone" {
  tab = open_tab("/")
  tab.resize(320, 568)
  resume(tab, saved_at(:guessing))
  expect not tab.overflows_horizontally(css("html"))
}
