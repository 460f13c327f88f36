import test_tabs { css, open_tab }

with test_tabs

test "a first visit shows four clouds, each with a lining" {
  tab = open_tab("/")
  expect tab.count(css(".outline")) == 4
  expect tab.count(css(".lining[d^=M]")) == 4
}
