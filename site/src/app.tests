import test_tabs { css, open_blank_tab, open_tab, role }

with test_tabs

test "a first visit shows the sample, which can be cleared and brought back" {
  tab = open_tab("/")
  expect tab.count(css(".shop-card")) == 200 and tab.count(css("section.left-out")) == 0
  tab.click("Start empty")
  tab.click("Cancel")
  expect tab.count(css(".shop-card")) == 200

  tab.click("Start empty")
  tab.click("Remove them")
  tab.reload()
  expect tab.is_visible("Which shops are on the route?")
  tab.click("Try the sample")
  expect tab.count(css(".shop-card")) == 200
}

test "saved text that's damaged is reported, and isn't overwritten by opening the page" {
  tab = open_blank_tab()
  tab.store(:local, "territory", "\{\"shops\": 3")
  tab.visit("/")
  expect tab.is_visible("What was saved in this browser can't be read, so this is the sample.")
  expect tab.stored(:local, "territory") == "\{\"shops\": 3"
}

test "every screen fits a phone" {
  tab = open_tab("/")
  tab.resize(360, 740)
  for screen in ["Board", "Calendar", "Shops"] {
    tab.click(role(:tab, screen))
    expect not tab.overflows_horizontally(css("html"))
  }
}
