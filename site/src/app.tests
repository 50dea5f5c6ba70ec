import test_tabs { css, open_tab }

test "the modern town is drawn, with its street names" with test_tabs {
  tab = open_tab("/")
  expect tab.count(css(".tile")) == 48
  expect tab.count(css(".street-name")) == 4
}
