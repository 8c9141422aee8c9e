import test_tabs { css, open_tab }

test "the opening's relationships are strung between four hands" with test_tabs {
  tab = open_tab("/")
  expect tab.count(css(".hand")) == 4
  expect tab.count(css(".loop.steady")) == 4
  expect tab.texts(css(".tag")) == ["close", "slack"]
}
