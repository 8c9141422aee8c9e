// Beginning a story, dropping one, and dealing again.
import test_tabs { css, open_tab }
import ./players { Both }
import ./steps { resume, saved_at }

with test_tabs

test "swapping seats keeps the tale, and each player keeps the name that they were shown" {
  (first, second, shown) =
    each(("", "", ["Player 2", "Player 1"]), ("Sam", "sam", ["sam 2", "Sam 1"]))
  tab = open_tab("/")
  resume(tab, saved_at(:revealed, names: Both { first, second }, book: :circus))
  tab.click("Swap seats and deal again")
  expect tab.texts(css(".drawing .eyebrow")) == ["The Circus Varga"]
  expect tab.texts(css(".back")) == shown.map(name => "{name}, draw your hope")
}

test "\"New story\" on the last screen doesn't ask, and keeps the names and the tale" {
  tab = open_tab("/")
  resume(tab, saved_at(:revealed, book: :circus))
  tab.click("New story")
  expect tab.is_visible("Deal the hopes") and tab.count(css("dialog")) == 0
  tab.reload()
  expect tab.value("First player") == "Ada" and tab.value("Second player") == "Ben"
  expect tab.texts(css("[aria-pressed=true] cite")) == ["The Circus Varga"]
  expect not tab.is_visible("Your last story couldn't be opened.")
}
