import test_tabs { css, open_tab }

test "each of the example's rooms is drawn as full as it can be" with test_tabs {
  tab = open_tab("/")
  expect tab.count(css(".plan")) == 4
  expect tab.count(css(".sleeper")) == 3 + 2 + 6 + 5
}
