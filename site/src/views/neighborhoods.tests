// However many spaces are typed in a neighborhood, it's one place.
import test_tabs { BrowserTab, css, role }
import ../rules/saved_territory { SavedTerritory }
import ../rules/shop { Shop }
import ./fixture { an_hour_on, card, open_with, paste_shops, weekly }

with test_tabs

const headings = "Name,Area,Sales,Shelf,Minutes,Visits"

fn open_mondays(shops: [Shop]) -> BrowserTab {
  open_with(SavedTerritory { shops, settings: an_hour_on([:monday]), next_id: shops.size + 1 })
}

// A page shows two spaces as one, so these are read from what's saved.
fn spellings(tab: BrowserTab) -> List<Text> {
  saved = SavedTerritory.read(tab.stored(:local, "territory") else "") else panic("it's saved")
  saved.shops.map(shop => Text(shop.neighborhood))
}

fn days(tab: BrowserTab) -> List<Text> { tab.texts(css(".shop-card .when")) }

test "an import with a double space makes one neighborhood, and finds the shop to update" {
  tab = open_mondays([])
  paste_shops(tab, "{headings}\nAnna,Old Town,10,40,20,weekly\nBo,Old  Town,10,40,20,weekly")
  tab.click("Import")
  expect spellings(tab) == ["Old Town", "Old Town"]
  tab.click(role(:tab, "Calendar"))
  expect tab.texts(css(".tile .leg")) == List.filled(4, "Old Town 2")
  expect tab.texts(css(".day p, .day h3")) == ["2 visits, 8:00 to 9:00", "Old Town 20 min drive"]

  paste_shops(tab, "{headings}\nAnna,Old   Town,10,40,20,weekly")
  expect tab.texts(css(".verdict")) == ["0 shops will be added, and 1 updated."]
}

test "a board that has both spellings opens as it was, and a shop joins when it's next saved" {
  tab = open_mondays([
    weekly(1, "Bo", none, neighborhood: "Old  Town"),
    weekly(2, "Anna", 0, neighborhood: "Old Town"),
  ])
  tab.click(card(2, ".shop-name"))
  tab.click("Save")
  expect spellings(tab) == ["Old  Town", "Old Town"] and days(tab) == ["Doesn't fit", "Every Mon"]

  if each("form", "file") == "form" {
    tab.click(card(1, ".shop-name"))
    tab.click("Save")
  } else {
    paste_shops(tab, "Name,Area,Sales,Shelf\nBo,Old  Town,10,40")
    tab.click("Import")
  }

  expect spellings(tab) == ["Old Town", "Old Town"] and days(tab) == ["Every Mon", "Every Mon"]
}

test "the form offers the neighborhood that's typed with a double space, and saves it with one" {
  tab = open_mondays([weekly(1, "Anna", 0, neighborhood: "Old Town")])
  tab.click(card(1, ".shop-name"))
  tab.type("Neighborhood", "Old  T")
  expect tab.texts(css("[role=listbox] [role=option]")) == ["Old Town"]
  tab.type("Neighborhood", "New  Town")
  tab.click("Save")
  expect spellings(tab) == ["New Town"]
}

test "a shop doesn't leave its neighbors behind on a board that only has the double space" {
  tab = open_mondays([
    weekly(1, "Anna", 0, neighborhood: "Old  Town"),
    weekly(2, "Bo", none, neighborhood: "Old  Town"),
  ])
  tab.click(card(1, ".shop-name"))
  tab.type("Name", "Anne")
  tab.click("Save")
  expect spellings(tab) == ["Old  Town", "Old  Town"] and days(tab) == ["Every Mon", "Every Mon"]
}

test "a shop waits to join if its day has no time for a second drive, and an import joins them all" {
  tab = open_mondays([
    weekly(1, "Anna", 0, neighborhood: "Old  Town"),
    weekly(2, "Bo", 0, neighborhood: "Old  Town"),
    weekly(3, "Cy", none, neighborhood: "Old Town"),
  ])
  tab.click(card(1, ".shop-name"))
  tab.type("Name", "Anne")
  tab.click("Save")
  expect tab.texts(card(1, ".shop-name")) == ["Anne"]
  expect spellings(tab) == ["Old  Town", "Old  Town", "Old Town"]
  expect days(tab) == ["Every Mon", "Every Mon", "Doesn't fit"]

  paste_shops(tab, "Name,Area,Sales,Shelf\nAnne,Old  Town,10,40\nBo,Old  Town,10,40")
  tab.click("Import")
  expect spellings(tab) == ["Old Town", "Old Town", "Old Town"]
  expect days(tab) == ["Every Mon", "Every Mon", "Doesn't fit"]
}

test "of a shop that's on the board in both spellings, the single-spaced one is updated" {
  shops = [
    weekly(1, "Anna", 0, neighborhood: "Old Town"),
    weekly(2, "Anna", none, neighborhood: "Old  Town"),
  ]
  tab = open_mondays(each(shops[..], shops.reversed()[..]))
  paste_shops(tab, "Name,Area,Sales,Shelf\nAnna,Old  Town,42,40")
  tab.click("Import")
  expect tab.texts(card(1, ".loss")) == ["−$8"] and tab.texts(card(2, ".loss")) == ["−$40"]
  tab.click(card(2, ".shop-name"))
  tab.click("Save")
  expect tab.texts(css(".field-error")) == ["That neighborhood already has a shop of this name."]
}
