// One tab saves while another has a form open.
import test_tabs { css, open_tab }
import ./fixture { card, four_shops, open_with }

with test_tabs

test "saving a shop keeps the closed day that another tab gave it meanwhile" {
  tab = open_with(four_shops())
  other = open_tab("/")
  tab.click(card(2, ".shop-name"))
  other.click(card(2, ".shop-name"))
  other.click("Monday")
  other.click("Save")
  tab.type("Units the shelf holds", "26")
  tab.click("Save")
  other.click(card(2, ".shop-name"))
  expect other.value("Units the shelf holds") == "26" and other.is_checked("Monday")
}

test "saving a price keeps the hours that another tab set meanwhile" {
  tab = open_with(four_shops())
  other = open_tab("/")
  tab.click("Hours and prices")
  other.click("Hours and prices")
  other.type("Day ends", "09:00")
  other.click("Save")
  tab.type("Price of a unit", "10")
  tab.click("Save")
  expect other.texts(css(".summary .loss")) == ["$810"] and other.is_visible("of 8 h available")
}
