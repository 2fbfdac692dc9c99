import test_tabs { css, open_tab }

with test_tabs

test "a first visit shows the sample" {
  tab = open_tab("/")
  expect tab.count(css(".shop-card")) == 200
}
