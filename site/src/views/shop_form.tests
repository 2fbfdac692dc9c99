import test_tabs { BrowserTab, css, role }
import ./fixture { card, columns, four_shops, open_empty, open_with }

with test_tabs

fn fill(tab: BrowserTab, name: Str, neighborhood: Str, sales: Str, shelf: Str) {
  tab.type("Name", name)
  tab.type("Neighborhood", neighborhood)
  tab.type("Units sold a week", sales)
  tab.type("Units the shelf holds", shelf)
}

test "the form compares the columns, and a new shop is planned around its closed day" {
  tab = open_with(four_shops())
  tab.click("Add shop")
  fill(tab, " Edda ", "harbor", "12", "20")
  expect tab.texts(css(".frequency .outcome")) == ["$240 lost", "$0 lost", "$40 lost", "$140 lost"]
  expect tab.is_visible("A full shelf lasts 11 days. Weekly visits keep it stocked.")
  tab.click("Monday")
  tab.click(role(:radio, "Weekly"))
  tab.click("Save")
  expect columns(tab) == ["Dara", "Edda Bruno", "Alba", "Cleo"]
  expect tab.texts(card(5, "p > *")) == ["Harbor", "Every Tue"]
}

test "the form's advice covers a shop with no sales typed, one that sells nothing and a tiny shelf" {
  tab = open_empty([:monday, :tuesday])
  tab.click("Add shop")
  tab.type("Units the shelf holds", "10")
  expect tab.is_visible("Enter its sales and shelf space to see what each choice would lose.")
  tab.type("Units sold a week", "0")
  expect tab.is_visible("It sells nothing, so its shelf never empties.")
  tab.type("Units sold a week", "100")
  expect tab.is_visible(
    "A full shelf lasts less than a day, so even weekly visits lose sales. It needs more shelf space."
  )
  expect tab.texts(css(".frequency .outcome"))
    == ["$2,400 lost", "$2,160 lost", "$2,280 lost", "$2,340 lost"]
}

test "mistakes are explained, and nothing is saved until they're mended" {
  tab = open_with(four_shops())
  tab.click("Add shop")
  fill(tab, "Edda", " ", "2.5", "20")
  tab.click("Save")
  expect tab.texts(css(".field-error")) == [
    "Name its neighborhood, in up to 80 characters.",
    "Sales must be a whole number from 0 to 100,000.",
  ]
  expect tab.is_focused("Neighborhood")
  fill(tab, "ALBA", "harbor", "2", "20")
  tab.click("Save")
  expect tab.texts(css(".field-error")) == ["That neighborhood already has a shop of this name."]
  tab.click("Cancel")
  expect tab.is_disabled("Undo")
  tab.click("Add shop")
  expect tab.value("Name") == "" and tab.count(css(".field-error")) == 0
}

test "adding another keeps the neighborhood, and a second press adds nothing" {
  tab = open_with(four_shops())
  tab.click("Add shop")
  fill(tab, "Edda", "Docks", "12", "20")
  tab.click("Save and add another")
  expect tab.value("Neighborhood") == "Docks" and tab.value("Units sold a week") == ""
  tab.click("Save and add another")
  fill(tab, "Finn", "Docks", "3", "20")
  tab.press_in("Name", "enter")
  expect columns(tab) == ["Finn Edda Dara", "Bruno", "Alba", "Cleo"]
}

test "a shop is changed from its card, and a deletion can be undone" {
  tab = open_with(four_shops())
  tab.click(card(3, ".shop-name"))
  expect tab.is_checked("Monday") and tab.is_checked(role(:radio, "Monthly"))
  tab.type("Units the shelf holds", "5")
  expect tab.has_text(css(".advice"), "lasts 5 days, so even weekly visits lose sales")
  tab.click("Save")
  expect tab.texts(card(3, ".loss")) == ["−$95"] and tab.texts(card(3, ".when")) == ["Tue, wk 2"]

  tab.click(card(3, ".shop-name"))
  tab.click("Delete")
  expect columns(tab) == ["Dara", "Bruno", "Alba", ""]
  tab.click("Undo")
  expect tab.texts(card(3, ".loss")) == ["−$95"]
}
