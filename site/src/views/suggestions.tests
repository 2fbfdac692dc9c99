import test_tabs { css, open_tab, role }
import ./fixture { card, columns, figures, four_shops, open_with, paste_shops }

with test_tabs

test "a suggestion says what it saves, and applying it saves just that" {
  tab = open_with(four_shops())
  expect tab.texts(css(".suggestion .outcome"))
    == ["Saves $200 in the same hours", "Saves $45 using 50 min of spare time"]
  expect tab.texts(css(".moves .shop-name")) == ["Alba", "Bruno", "Cleo"]
  expect tab.texts(css(".moves small"))
    == ["Fortnightly → Weekly", "Weekly → Fortnightly", "Monthly → Fortnightly"]
  expect tab.texts(css(".moves .change")) == ["+$200", "no loss", "+$45"]

  tab.click("Apply: Alba, Bruno")
  expect columns(tab) == ["Dara", "Alba", "Bruno", "Cleo"]
  expect figures(tab)[..2] == ["$205", "4 h 10"]
  tab.click("Apply: Cleo")
  expect figures(tab)[..2] == ["$160", "5 h"]
  expect tab.count(css(".nothing")) == 1
}

test "a suggestion that's still listed after another tab's change keeps that change" {
  tab = open_with(four_shops())
  other = open_tab("/")
  other.click("Biggest losses first")
  other.click(card(4, ".shop-name"))
  other.type("Name", "Dora")
  other.click("Save")
  tab.click("Apply: Alba, Bruno")
  expect columns(other) == ["Dora", "Alba", "Bruno", "Cleo"]
}

test "a double click applies one suggestion, and not the one that takes its place" {
  tab = open_with(four_shops())
  tab.double_click("Apply: Alba, Bruno")
  expect columns(tab) == ["Dara", "Alba", "Bruno", "Cleo"]
}

test "a shop that's locked from its suggestion isn't suggested again" {
  tab = open_with(four_shops())
  tab.click(css(".moves .shop-name", text: "Bruno"))
  tab.click("Never suggest moving this shop")
  tab.click("Save")
  expect tab.texts(css(".suggestion .outcome"))[0] == "Saves $200 using 40 min of spare time"
  expect tab.texts(css(".moves .shop-name")) == ["Alba", "Cleo"]
}

test "all the trades are shown first, and are one step to undo" {
  tab = open_with(four_shops())
  tab.click("See all trades")
  expect tab.is_visible("Saves $200 every four weeks, in the same hours")
  expect tab.texts(css(".sides h3, .sides .shop-name"))
    == ["Visit 1 more often", "Alba", "Visit 1 less often", "Bruno"]
  tab.click("Cancel")
  expect tab.is_disabled("Undo")

  tab.click("See all trades")
  tab.click("Apply them all")
  expect columns(tab) == ["Dara", "Alba", "Bruno", "Cleo"]
  tab.click("Undo")
  expect columns(tab) == ["Dara", "Bruno", "Alba", "Cleo"]
}

test "the sample's trades are still offered after eight big shops that don't fit" {
  set_time_limit(120s)
  tab = open_tab("/")
  tab.click("Hours and prices")
  tab.type("Day ends", "15:00")
  tab.click("Save")
  rows = List.filled_by(8, at => "Big {at + 1},Harbor,1000,1000,120,weekly").join("\n")
  paste_shops(tab, "Name,Area,Sales,Shelf,Minutes,Visits\n{rows}")
  tab.click("Remove the 200 shops on the board first")
  tab.click("Import")
  tab.click("See all trades")
  expect tab.texts(css(".all-trades h2"))[0].starts_with("Saves $4,")
}

test "the sample's suggestions, and what all its trades come to" {
  set_time_limit(120s)
  tab = open_tab("/")
  expect tab.texts(css(".suggestion strong"))
    == [144, 132, 108, 108, 108, 84].map(saved => "Saves ${saved}")
  tab.click("See all trades")
  expect tab.is_visible("Saves $4,464 every four weeks, and frees 20 min")
  tab.click("Apply them all")
  expect figures(tab)[..2] == ["$2,784", "139 h 15"]
  tab.click(role(:tab, "Calendar"))
  expect tab.is_visible("84 shops to tell")
}
