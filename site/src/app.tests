import test_tabs { BrowserTab, css, open_blank_tab, open_tab, role }
import ./rules/saved_territory { SavedTerritory }
import ./rules/work_week { WorkWeek }
import ./views/fixture {
  choose_backup, columns, download_backup, drag_to, figures, four_shops, lost, open_with,
  paste_shops,
}
import ./views/words

with test_tabs

test "a first visit shows the sample, which can be cleared and brought back" {
  set_time_limit(120s)
  tab = open_tab("/")
  expect tab.count(css(".shop-card")) == 200 and tab.count(css("section.left-out")) == 0
  tab.click("Start empty")
  tab.click("Cancel")
  expect tab.count(css(".shop-card")) == 200

  tab.click("Start empty")
  tab.click("Remove them")
  tab.reload()
  expect tab.is_visible("Which shops are on the route?")
  tab.click("Try the sample")
  expect tab.count(css(".shop-card")) == 200
}

test "README.md's example runs as it's shown" {
  set_time_limit(120s)
  rows = """
    Name,Neighborhood,Units sold a week,Shelf space,Closed on
    Corner Deli,Old Town,30,20,Mon
    Blue Kiosk,Old Town,10,20,
    Quay Mart,Harbor,5,20,
    Net Loft,Harbor,20,25,
    """
  tab = open_tab("/")
  tab.click("Import your own")
  tab.paste(css("textarea"), rows)
  tab.click("Import")
  expect lost(tab) == "$1,560" and tab.is_visible("of $1,560 in four weeks")

  tab.click("Rank them for me")
  expect figures(tab)[..2] == ["$240", "5 h 25"]
  expect columns(tab) == ["", "Corner Deli Net Loft", "Blue Kiosk", "Quay Mart"]
  expect tab.texts(css(".shop-card .when"))
    == ["Every Tue", "Every Mon", "Tue, wk 1 & 3", "Mon, wk 1"]
  expect tab.texts(css(".shop-card .loss")) == ["−$240"]

  drag_to(tab, 204, "fortnightly")
  expect lost(tab) == "$420" and tab.texts(css(".suggestion strong")) == ["Saves $180"]
  tab.click("Apply: Net Loft")
  expect lost(tab) == "$240"

  tab.click(role(:tab, "Calendar"))
  tab.set_printing(true)
  expect tab.count(css(".sheets .run-sheet")) == 20
  monday = ".sheets .run-sheet:first-of-type"
  expect tab.texts(css("{monday} p, {monday} li"))
    == ["2 visits, 8:00 to 8:50", "8:20 Net Loft Weekly", "8:35 Quay Mart Monthly"]
}

test "saved text that's damaged is reported, and isn't overwritten by opening the page" {
  tab = open_blank_tab()
  tab.store(:local, "territory", "\{\"shops\": 3")
  tab.visit("/")
  expect tab.is_visible("What was saved in this browser can't be read, so this is the sample.")
  expect tab.stored(:local, "territory") == "\{\"shops\": 3"
}

test "changes that the browser has no room for are kept on the page, and saved once it has" {
  tab = open_with(four_shops())
  tab.set_storage_full(true)
  tab.click("Rank them for me")
  expect tab.is_visible("Your changes couldn't be saved on this device.")
  tab.click("Apply: Alba, Bruno")
  tab.set_storage_full(false)
  tab.click("Apply: Cleo")
  tab.reload()
  expect columns(tab) == ["", "Alba", "Bruno Cleo Dara", ""]
}

test "every screen fits a phone" {
  set_time_limit(120s)
  tab = open_tab("/")
  tab.resize(360, 740)
  for screen in ["Board", "Calendar", "Shops"] {
    tab.click(role(:tab, screen))
    expect not tab.overflows_horizontally(css("html"))
  }
}

test "the longest names are shown whole in every list, on a phone and on paper" {
  set_time_limit(120s)
  var territory = four_shops()
  word = each("Wide ", "WWWWW")
  for edit shop in territory.shops { shop.name = "{word.repeat(15)}No. {shop.id}" }

  territory.shops[2].closed = [:monday, :tuesday]
  tab = open_with(territory)
  tab.resize(each(360, 1280), 740)
  for screen in ["Board", "Shops", "Calendar"] {
    tab.click(role(:tab, screen))
    expect not tab.overflows_horizontally(css(".shop-name"))
    expect not tab.overflows_horizontally(css("html"))
  }

  tab.set_printing(true)
  expect not tab.overflows_horizontally(css(".shop-name"))
}

test "all the sample's trades save what they promised, and take no more time" {
  tab = open_tab("/")
  (before, after) = apply_all_trades(tab)
  expect after[3] == before[3]
}

test "all the trades take no more time when shops are waiting for any that's freed" {
  set_time_limit(120s)
  tab = open_tab("/")
  tab.click("Hours and prices")
  tab.type("Day ends", "11:30")
  tab.click("Save")
  (before, _) = apply_all_trades(tab)
  expect before[3] == "96 of 200"
}

// Expects them to do what the dialog says, and returns the summary's figures before and after.
fn apply_all_trades(tab: BrowserTab) -> (List<Text>, List<Text>) {
  before = figures(tab)
  tab.click("See all trades")
  promise = tab.texts(css(".all-trades h2"))[0]
  tab.click("Apply them all")
  after = figures(tab)
  (saved, freed) = (dollars(before[0]) - dollars(after[0]), minutes(before[1]) - minutes(after[1]))
  expect saved > 0 and freed >= 0
  time = if freed == 0 { "in the same hours" } else { "and frees {words.duration(freed)}" }
  expect promise == "Saves ${saved.with_commas()} every four weeks, {time}"
  (before, after)
}

fn dollars(text: Str) -> Int {
  text[1..].replace(",", "").to_int() else panic("that's not an amount")
}

// Reads a time such as "139 h 05" or "140 h".
fn minutes(text: Str) -> Int {
  numbers = text.words().list().filter_map(word => word.to_int())
  numbers[0] * 60 + (numbers.get(1) else 0)
}

test "the largest file, at the highest price, is planned, added up and backed up" {
  set_time_limit(120s)
  var territory = four_shops()
  territory.settings.unit_price = 999_999.99
  tab = open_with(territory)
  rows = List.filled_by(2000, at => "Shop {at},Area {at % 37},99999,0,weekly").join("\n")
  tab.add_file("many.csv", "text/csv", "Name,Area,Sales,Shelf,Visits\n{rows}".bytes)
  tab.click("More")
  tab.click("Import shops…")
  tab.click("Remove the 4 shops on the board first")
  tab.drop_files(css(".drop-zone"), ["many.csv"])
  tab.click("Import")

  // Each of the two days holds one drive and six calls.
  expect figures(tab) == ["$799,991,992,000,080.00", "14 h 40", "1 h 50", "12 of 2000"]
  expect tab.count(css("section.left-out .shop-name")) == 1988

  saved = tab.stored(:local, "territory")
  file = download_backup(tab)
  tab.click("Try to fit them in")
  expect tab.stored(:local, "territory") == saved
  tab.click("Undo")
  choose_backup(tab, file.body)
  tab.click("Restore")
  expect tab.stored(:local, "territory") == saved
}

test "the largest file can pin every shop, and they're all to be told" {
  set_time_limit(120s)
  var territory = SavedTerritory { settings: four_shops().settings }
  territory.settings.work = WorkWeek {
    days: [:monday, :tuesday],
    day_minutes: 900,
    drive_minutes: 2,
  }

  tab = open_with(territory)
  rows = List.filled_by(2000, at => {
    weekday = if at % 2 == 0 { "Mon" } else { "Tue" }
    "Shop {at}\tArea {at % 40}\t9\t5\t3\tmonthly\t{weekday}, wk {at / 2 % 4 + 1}"
  })

  paste_shops(tab, "Name\tArea\tSales\tShelf\tMinutes\tVisits\tPinned to\n{rows.join("\n")}")
  tab.click("Import")

  // Each of the eight days has 250 calls and five drives.
  expect figures(tab)[1..] == ["101 h 20", "12 h 40", "2000 of 2000"]
  tab.click(role(:tab, "Calendar"))
  tab.drag(css(".day .shop-name", text: "Shop 0"), css("[data-day='1']"))
  tab.click("Replan")
  expect figures(tab)[1..] == ["101 h 22", "12 h 45", "2000 of 2000"]
  tab.click("2,000 shops to tell")
  tab.click("Download as CSV")
  expect tab.downloads()[0].body.utf8_lossy().lines().size == 2001
}

test "the largest file's days make way for the longest lunch" {
  set_time_limit(120s)
  var territory = SavedTerritory { settings: four_shops().settings }
  territory.settings.work = WorkWeek { day_minutes: 420, drive_minutes: 0 }
  tab = open_with(territory)
  rows = List.filled_by(2000, at => "Shop {at}\tArea {at % 40}\t9\t5\t4\tmonthly")
  paste_shops(tab, "Name\tArea\tSales\tShelf\tMinutes\tVisits\n{rows.join("\n")}")
  tab.click("Import")
  expect tab.is_visible("2000 of 2000")
  tab.click("Hours and prices")
  tab.type("Minutes for lunch", "120")
  tab.click("Save")

  // Each of the 20 days has five hours left, which hold 75 calls.
  expect figures(tab)[1..] == ["100 h", "5 h", "1500 of 2000"]
}

test "random use breaks nothing" {
  set_time_limit(120s)
  tab = open_with(four_shops())
  tab.run_random_steps(60)
  expect tab.count(css("h1")) == 1
}
