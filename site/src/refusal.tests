// A saved story that can't be opened is never dropped without a word.
import test_tabs { css, open_tab }
import ./players { Both }
import ./steps { resume, saved_at }

with test_tabs

const message = "Your last story couldn't be opened."

test "hopes that make no deal, or a save that's cut short, are reported until the next deal" {
  whole = saved_at(:choosing)
  no_deal = saved_at(:choosing, hopes: Both { first: :leaves, second: :stays })
  tab = open_tab("/")
  resume(tab, if each(true, false) { no_deal } else { whole.first_bytes(whole.size / 2) })
  expect tab.is_visible(message)
  for button in ["Deal the hopes", "New story", "Drop it"] { tab.click(button) }
  expect tab.is_visible("Deal the hopes") and not tab.is_visible(message)
}
