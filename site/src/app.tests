import test_tabs { css, open_tab, wait }
import ./steps { draw, show_hope, sit_down }

test "the opening's relationships are strung between four hands" with test_tabs {
  tab = open_tab("/")
  expect tab.count(css(".hand")) == 4
  expect tab.count(css(".loop.steady")) == 4
  expect tab.texts(css(".tag")) == ["close", "slack"]
}

test "each player draws a hope of their own, after the other is told to look away" with test_tabs {
  tab = sit_down()
  tab.click("Ben, draw your hope")
  expect tab.is_visible("Ada, look away") and tab.is_disabled("I’m Ben. Show my hope")
  expect tab.count(css(".wish")) == 0
  tab.click("Not now")
  bens = draw(tab, "Ben")
  expect tab.is_visible("Ben has drawn") and not tab.screen().contains(bens)
  expect draw(tab, "Ada") != bens
}

test "a hope that's left showing is put away" with test_tabs {
  tab = sit_down()
  tab.click("Ada, draw your hope")
  show_hope(tab, "Ada")
  expect tab.count(css(".wish")) == 1
  match each(0..3) {
    0 => tab.press("escape")
    1 => wait(30s)
    else => {
      tab.hide()
      tab.show()
    }
  }

  expect tab.count(css(".wish")) == 0
  tab.click("Ben, draw your hope")
  expect tab.count(css(".wish")) == 0
}
