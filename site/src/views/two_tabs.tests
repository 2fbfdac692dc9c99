// One tab saves while another has a form open, or isn't listening.
import json
import test_tabs { BrowserTab, css, open_tab, role }
import time
import ../rules/saved_territory { SavedTerritory }
import ../rules/settings { Settings }
import ../rules/shop { Shop }
import ../rules/work_week { WorkWeek }
import ./fixture { card, choose_backup, download_backup, four_shops, lost, open_with, paste_shops }

with test_tabs

test "saving a shop keeps the closed day that another tab gave it meanwhile" {
  tab = open_with(four_shops())
  other = open_tab("/")
  tab.click(card(2, ".shop-name"))
  other.click(card(2, ".shop-name"))
  other.click("Monday")
  other.click("Save")
  tab.type("Units the shelf holds", "26")
  tab.click("Save")
  other.click(card(2, ".shop-name"))
  expect other.value("Units the shelf holds") == "26" and other.is_checked("Monday")
}

test "saving a price keeps the hours that another tab set meanwhile" {
  tab = open_with(four_shops())
  other = open_tab("/")
  tab.click("Hours and prices")
  other.click("Hours and prices")
  other.type("Day ends", "09:00")
  other.click("Save")
  tab.type("Price of a unit", "10")
  tab.click("Save")
  expect lost(other) == "$810" and other.is_visible("of 8 h available")
}

fn saved_in(tab: BrowserTab) -> SavedTerritory {
  SavedTerritory.read(tab.stored(:local, "territory") else "") else panic("a board is saved")
}

type ShopField = name | neighborhood | sales | shelf | minutes | closed | column | lock

test "a shop's form saves the one field that's changed in it, and the other tab's for the rest" {
  set_time_limit(120s)
  tab = open_with(four_shops())
  tab.press_in(card(2, ".shop-name"), "enter")
  var expected = Shop {
    id: 2,
    name: "Bruna",
    neighborhood: "Docks",
    weekly_sales: 11,
    shelf: 26,
    call_minutes: 21,
    closed: [:monday],
    frequency: :monthly,
  }

  field = each(ShopField.all)
  var theirs = four_shops()
  theirs.shops[1] = Shop { ..expected, is_locked: field != :lock }
  expected.is_locked = true
  match field {
    :name => {
      tab.type("Name", "Mine")
      expected.name = "Mine"
    }
    :neighborhood => {
      tab.type("Neighborhood", "Mine")
      expected.neighborhood = "Mine"
    }
    :sales => {
      tab.type("Units sold a week", "7")
      expected.weekly_sales = 7
    }
    :shelf => {
      tab.type("Units the shelf holds", "7")
      expected.shelf = 7
    }
    :minutes => {
      tab.type("Minutes a visit", "7")
      expected.call_minutes = 7
    }
    :closed => {
      tab.click("Friday")
      expected.closed.push(:friday)
    }
    :column => {
      tab.click(role(:radio, "Fortnightly"))
      expected.frequency = :fortnightly
    }
    :lock => tab.click("Never suggest moving this shop")
  }

  tab.store(:local, "territory", json.encode(theirs))
  tab.click("Save")
  expect Shop { ..saved_in(tab).shops[1], first_day: none } == expected
}

type Setting = days | start | end | drive | lunch | lunch_by | price | currency | week_one

test "the settings' form saves the one field that's changed in it, and the other tab's for the rest" {
  set_time_limit(120s)
  tab = open_with(four_shops())
  tab.click("Hours and prices")
  var expected = Settings {
    work: WorkWeek { days: [:monday, :wednesday], day_minutes: 300, drive_minutes: 5, lunch: 15 },
    start_minute: 7 * 60,
    lunch_by: 10 * 60,
    unit_price: 9,
    currency: "€",
    week_one: time.Date.parse("2027-03-08") else panic("that's a date"),
  }

  theirs = SavedTerritory { ..four_shops(), settings: expected }
  match each(Setting.all) {
    :days => {
      tab.click("Friday")
      expected.work.days.push(:friday)
    }
    :start => {
      tab.type("Day starts", "09:00")
      (expected.start_minute, expected.work.day_minutes) = (9 * 60, 180)
    }
    :end => {
      tab.type("Day ends", "11:00")
      expected.work.day_minutes = 240
    }
    :drive => {
      tab.type("Minutes a drive", "7")
      expected.work.drive_minutes = 7
    }
    :lunch => {
      tab.type("Minutes for lunch", "7")
      expected.work.lunch = 7
    }
    :lunch_by => {
      tab.type("Lunch by", "09:07")
      expected.lunch_by = 9 * 60 + 7
    }
    :price => {
      tab.type("Price of a unit", "7")
      expected.unit_price = 7
    }
    :currency => {
      tab.type("Currency sign", "£")
      expected.currency = "£"
    }
    :week_one => {
      tab.type("A date in week 1", "2027-03-15")
      expected.week_one = time.Date.parse("2027-03-15") else panic("that's a date")
    }
  }

  tab.store(:local, "territory", json.encode(theirs))
  tab.click("Save")
  expect saved_in(tab).settings == expected
}

// A tab that the browser has frozen isn't told of a save.
fn miss_a_rename(tab: BrowserTab) {
  var theirs = saved_in(tab)
  for edit shop in theirs.shops {
    if shop.name == "Dara" { shop.name = "Dora" }
  }

  tab.store(:local, "territory", json.encode(theirs), is_heard: false)
}

test "a tab that missed a save doesn't put its older board back" {
  tab = open_with(four_shops())
  miss_a_rename(tab)
  tab.click("Rank them for me")
  expect saved_in(tab).shops[3].name == "Dora"
}

type Change =
  | undo
  | redo
  | rank
  | suggestion
  | trades
  | fit_in
  | replan
  | save
  | delete
  | settings
  | file
  | restore
  | clear

// Stops short of the press that makes the change, and returns its target.
fn get_ready(tab: BrowserTab, change: Change) -> Text {
  if change is :undo | :redo { tab.click("Biggest losses first") }
  if change is :save | :delete { tab.press_in(card(2, ".shop-name"), "enter") }
  match change {
    :undo => "Undo"
    :redo => {
      tab.click("Undo")
      "Redo"
    }
    :rank => "Rank them for me"
    :suggestion => "Apply: Alba, Bruno"
    :trades => {
      tab.click("See all trades")
      "Apply them all"
    }
    :fit_in => {
      tab.click("Hours and prices")
      tab.type("Day ends", "08:45")
      tab.click("Save")
      "Try to fit them in"
    }
    :replan => {
      tab.click(role(:tab, "Calendar"))
      "Replan"
    }
    :save => {
      tab.type("Name", "Mine")
      "Save"
    }
    :delete => "Delete"
    :settings => {
      tab.click("Hours and prices")
      tab.type("Price of a unit", "7")
      "Save"
    }
    :file => {
      paste_shops(tab, "Name,Area,Sales,Shelf\nEdda,Hill,1,1")
      "Import"
    }
    :restore => {
      choose_backup(tab, download_backup(tab).body)
      "Restore"
    }
    :clear => {
      tab.click("More")
      tab.click("Remove all shops…")
      "Remove them"
    }
  }
}

test "no change is made to a board that the tab hasn't shown, and nothing typed is lost" {
  set_time_limit(120s)
  tab = open_with(four_shops())
  change = each(Change.all)
  button = get_ready(tab, change)
  miss_a_rename(tab)
  theirs = saved_in(tab)
  tab.click(button)
  expect saved_in(tab) == theirs and tab.is_disabled("Undo")
  expect tab.texts(css(".toast")).size == 1
  expect tab.has_text(css(".toast"), "Another tab had changed the board")
  if change is :save | :delete | :settings | :file {
    tab.click(button)
    expect saved_in(tab) != theirs and saved_in(tab).shops.any(shop => shop.name == "Dora")
  }
}
