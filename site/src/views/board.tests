import test_tabs { css, open_tab }
import ./fixture { card, columns, drag_to, four_shops, open_with }

with test_tabs

test "each card and column shows its days and its losses" {
  tab = open_with(four_shops())
  expect columns(tab) == ["Dara", "Bruno", "Alba", "Cleo"]
  expect tab.texts(css(".shop-card .when")) == ["Every Mon", "Mon, wk 1 & 3", "Tue, wk 2"]
  expect tab.texts(css(".shop-card .loss")) == ["−$160", "−$200", "−$45"]
  expect tab.texts(css(".shop-card .place")) == ["Hill", "Harbor", "Harbor", "Hill"]
  expect tab.texts(css(".lane h2")) == ["Not ranked 1", "Weekly 1", "Fortnightly 1", "Monthly 1"]
  expect tab.texts(css(".lane > header p > :last-child"))
    == ["$160 lost", "$0 lost", "$200 lost", "$45 lost"]
}

test "a card's chart shows when its shelf runs out" {
  tab = open_with(four_shops())

  // Cleo's 15 units last 17.5 days, and Bruno still has 60% of a shelf after a week.
  expect tab.attribute(card(3, ".stock"), "points") == "0,1 0,0 17.5,1 17.5,1"
  expect tab.attribute(card(3, ".bare"), "x") == "17.5"
  expect tab.attribute(card(3, ".bare"), "width") == "10.5"
  expect tab.attribute(card(2, ".stock:last-of-type"), "points") == "21,1 21,0 28,0.4 28,1"
  expect [1, 2, 3, 4].map(id => tab.count(card(id, ".stock"))) == [2, 4, 1, 0]
  expect [1, 2, 3, 4].map(id => tab.count(card(id, ".bare"))) == [2, 0, 1, 1]
}

test "a shop that's dragged to a column gets its visits, and keeps them after a reload" {
  tab = open_with(four_shops())
  drag_to(tab, 1, "weekly")
  tab.reload()
  expect columns(tab) == ["Dara", "Bruno Alba", "", "Cleo"]
  expect tab.texts(card(1, ".when")) == ["Every Mon"]
  expect tab.count(card(1, ".loss")) == 0
  expect tab.is_visible("Drag shops here.")
}

test "a drag that's given up changes nothing" {
  tab = open_with(four_shops())
  tab.hover(card(1))
  tab.pointer_down()
  tab.point_at(css(".lane-monthly ul"), 60.0, 200.0)
  tab.press("escape")
  tab.pointer_up()
  expect columns(tab) == ["Dara", "Bruno", "Alba", "Cleo"]
  expect tab.is_disabled("Undo")
}

test "the keys move a shop too, and the move can be undone and redone" {
  tab = open_with(four_shops())
  tab.press_in("Move Alba", "space")
  tab.press("right")
  tab.press("space")
  expect columns(tab) == ["Dara", "Bruno", "", "Alba Cleo"]
  tab.click("Undo")
  expect columns(tab) == ["Dara", "Bruno", "Alba", "Cleo"]
  tab.press("ctrl+shift+z")
  expect columns(tab) == ["Dara", "Bruno", "", "Alba Cleo"]
}

test "a search hides cards, and a drag during one loses none of them" {
  tab = open_with(four_shops())
  tab.type("Find a shop or neighborhood", "hill")
  expect columns(tab) == ["Dara", "", "", "Cleo"]
  expect tab.texts(css(".lane-empty")) == ["No shop here matches.", "No shop here matches."]
  drag_to(tab, 4, "weekly")
  tab.type("Find a shop or neighborhood", "")
  expect columns(tab) == ["", "Bruno Dara", "Alba", "Cleo"]
}

test "the page ranks new shops by their shelves, and sorts by loss" {
  var territory = four_shops()
  territory.shops[3].shelf = 8
  territory.shops[3].weekly_sales = 9
  tab = open_with(territory)
  tab.click("Rank them for me")
  expect columns(tab) == ["", "Bruno Dara", "Alba", "Cleo"]
  tab.click("Biggest losses first")
  expect columns(tab) == ["", "Dara Bruno", "Alba", "Cleo"]
}

test "two tabs keep each other's changes, and neither can undo the other's" {
  first = open_with(four_shops())
  second = open_tab("/")
  first.click("Rank them for me")
  second.press_in("Move Bruno", "space")
  second.press("left")
  second.press("space")
  expect columns(first) == ["Bruno", "", "Alba Dara", "Cleo"]
  expect first.is_disabled("Undo") and second.is_enabled("Undo")
}

test "a card can be dragged by its name, which doesn't open it" {
  tab = open_with(four_shops())
  tab.drag(card(1, ".shop-name"), css(".lane-monthly ul"))
  expect columns(tab) == ["Dara", "Bruno", "", "Cleo Alba"]
  expect tab.count(css("dialog")) == 0
}
