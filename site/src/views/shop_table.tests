import test_tabs { css, role }
import ./fixture { four_shops, open_with }

with test_tabs

test "the table lists every shop's figures, with the biggest loss first" {
  tab = open_with(four_shops())
  tab.click(role(:tab, "Shops"))
  expect tab.texts(css("tbody tr")) == [
    "Alba Harbor 30 40 9 Fortnightly Mon, wk 1 & 3 $200",
    "Dara Hill 8 20 17 Not ranked No visits $160",
    "Cleo Hill 6 15 17 Mon Monthly Tue, wk 2 $45",
    "Bruno Harbor 10 25 17 Weekly Every Mon $0",
  ]
}

test "a shop is changed from its row" {
  tab = open_with(four_shops())
  tab.click(role(:tab, "Shops"))
  tab.click("Alba")
  tab.click(role(:radio, "Weekly"))
  tab.click("Save")
  expect tab.texts(css("tbody .shop-name")) == ["Dara", "Cleo", "Alba", "Bruno"]
}
