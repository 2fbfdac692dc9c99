// Pinning shops by the form, by a drag and by a file, and what a pin then holds against. A day
// holds two shops, unless a test says otherwise.
import json
import test_tabs { BrowserTab, css, open_blank_tab, open_tab, role, wait }
import ../rules/saved_territory { SavedTerritory }
import ../rules/shop { Shop }
import ../rules/spelling { single_spaced }
import ./fixture {
  an_hour_on, card, choose_backup, download_backup, drag_to, figures, import_rows, lost, open_empty,
  open_with, paste_shops, to_tell, usual_headings, weekly,
}

with test_tabs

fn the_three() -> List<Shop> {
  [weekly(1, "Anna", 0), weekly(2, "Bo", 0), weekly(3, "Cy", 1)]
}

fn board_of(shops: [Shop]) -> SavedTerritory {
  SavedTerritory { shops, settings: an_hour_on([:monday, :tuesday]), next_id: shops.size + 1 }
}

fn open_shops(shops: [Shop]) -> BrowserTab { open_with(board_of(shops)) }

// What each card says of its days, by id, with a star if it's marked as pinned.
fn days(tab: BrowserTab) -> List<Text> {
  tab.click(role(:tab, "Board"))
  List.filled_by(tab.count(css(".shop-card")), at => {
    star = "*".repeat(tab.count(card(at + 1, ".pin")))
    "{tab.texts(card(at + 1, ".when")).join("")}{star}"
  })
}

fn pin(tab: BrowserTab, id: Int, to: Str) {
  tab.click(card(id, ".shop-name"))
  tab.type("Pinned to", to)
  tab.click("Save")
}

// Closes the form that was refused.
fn refusal(tab: BrowserTab) -> Text {
  reason = tab.texts(css("dialog .field-error")).join(" ")
  tab.click("Cancel")
  reason
}

fn run_sheet(tab: BrowserTab, day: Int) -> List<Text> {
  tab.click(role(:tab, "Calendar"))
  tab.click(css("[data-day='{day}']"))
  tab.texts(css(".day .run-sheet > p, .day .shop-name"))
}

fn expect_anna_on_tuesdays(tab: BrowserTab) {
  expect days(tab) == ["Every Tue*", "Every Mon", "Every Tue"]
  expect run_sheet(tab, 0) == ["1 visit, 8:00 to 8:40", "Bo"]
  expect run_sheet(tab, 1) == ["2 visits, 8:00 to 9:00", "Anna", "Cy"]
  expect to_tell(tab) == ["Harbor Anna Every Mon Every Tue"]
}

test "a pin lasts through a reload and a backup, and unpinning moves nobody" {
  set_time_limit(120s)
  tab = open_shops(the_three())
  expect days(tab) == ["Every Mon", "Every Mon", "Every Tue"] and to_tell(tab).is_empty()
  pin(tab, 1, "Every Tue")
  expect_anna_on_tuesdays(tab)
  tab.reload()
  expect_anna_on_tuesdays(tab)
  other = open_tab("/", browser: "laptop")
  choose_backup(other, download_backup(tab).body)
  other.click("Restore")
  expect_anna_on_tuesdays(other)

  pin(tab, 1, "Any day")
  expect days(tab) == ["Every Tue", "Every Mon", "Every Tue"]
  pin(tab, 1, "Every Mon")
  expect days(tab) == ["Every Mon*", "Every Mon", "Every Tue"] and to_tell(tab).is_empty()
}

test "a backup from before there were pins restores with none, and with nobody to tell" {
  same = `"neighborhood":"Harbor","weekly_sales":10,"shelf":40,"call_minutes":20,"closed":[],`
    + `"frequency":"weekly","is_locked":false`
  old_backup = [
    `{"title":"Shop Rounds backup","checksum":3845074446,"board":{"shops":[`,
    `{"id":1,"name":"Anna",SAME,"first_day":0},{"id":2,"name":"Bo",SAME,"first_day":0},`,
    `{"id":3,"name":"Cy",SAME,"first_day":1}],`,
    `"settings":{"work":{"days":["monday","tuesday"],"day_minutes":60,"drive_minutes":20},`,
    `"start_minute":480,"unit_price":1.00,"currency":"$","week_one":"2027-03-01"},`,
    `"next_id":4,"is_sample":false}}`,
  ].join("").replace("SAME", same)
  tab = open_shops([Shop { ..weekly(1, "Anna", 1), pinned_to: 1 }])
  choose_backup(tab, old_backup)
  tab.click("Restore")
  expect days(tab) == ["Every Mon", "Every Mon", "Every Tue"] and to_tell(tab).is_empty()
}

test "an open form takes another tab's pin" {
  tab = open_shops(the_three())
  tab.click(card(1, ".shop-name"))
  tab.type("Name", "Anne")
  pin(open_tab("/"), 1, "Every Tue")
  expect tab.value("Pinned to") == "Every Tue"
  tab.click("Save")
  expect days(tab)[0] == "Every Tue*"
}

test "the table and the run sheets mark a pinned shop" {
  tab = open_shops(the_three())
  pin(tab, 2, "Every Mon")
  tab.click(role(:tab, "Shops"))
  expect tab.texts(css("tr:has(.pin) .shop-name")) == ["Bo"]
  tab.click(role(:tab, "Calendar"))
  expect tab.texts(css(".day li:has(.pin) .shop-name")) == ["Bo"]
  tab.set_printing(true)
  expect tab.count(css(".sheets .pin")) == 4
}

test "the form offers its column's days, on which the shop is open and the salesperson works" {
  tab = open_shops(the_three())
  tab.click(card(1, ".shop-name"))
  expect tab.texts(css("option")) == ["Any day", "Every Mon", "Every Tue"]
  tab.click("Monday")
  tab.click(role(:radio, "Fortnightly"))
  expect tab.texts(css("option")) == ["Any day", "Tue, wk 1 & 3", "Tue, wk 2 & 4"]
  tab.click(role(:radio, "Monthly"))
  expect tab.texts(css("option")) == ["Any day", "Tue, wk 1", "Tue, wk 2", "Tue, wk 3", "Tue, wk 4"]
  tab.click(role(:radio, "Not ranked"))
  expect tab.count(css("select")) == 0
}

test "a new column in the form unpins a shop and says so, unless new days are chosen too" {
  tab = open_shops(the_three())
  pin(tab, 3, "Every Tue")
  tab.click(card(3, ".shop-name"))
  tab.click(role(:radio, "Monthly"))
  expect tab.is_visible("A new column unpins it from “Every Tue”.") and tab.value("Pinned to") == ""
  chooses_days = each(false, true)
  if chooses_days { tab.type("Pinned to", "Tue, wk 3") }
  tab.click("Save")
  expect tab.is_visible("Cy was unpinned, since its column changed.") == not chooses_days
  expect days(tab)[2] == if chooses_days { "Tue, wk 3*" } else { "Tue, wk 1" }
}

fn with_dee() -> List<Shop> {
  var shops = the_three() + [Shop { ..weekly(4, "Dee", 1), closed: [:monday] }]
  shops[1].closed = [:tuesday]
  shops
}

test "an unpinned shop moves to make room, and a pinned one doesn't" {
  tab = open_shops(with_dee())
  pin(tab, 3, "Every Mon")
  expect days(tab) == ["Every Tue", "Every Mon", "Every Mon*", "Every Tue"]
  expect to_tell(tab) == ["Harbor Anna Every Mon Every Tue", "Harbor Cy Every Tue Every Mon"]
  tab.click("Undo")
  expect days(tab) == ["Every Mon", "Every Mon", "Every Tue", "Every Tue"]
  expect to_tell(tab).is_empty()

  pin(tab, 1, "Every Mon")
  pin(tab, 3, "Every Mon")
  expect refusal(tab)
    == "Cy can't be pinned to “Every Mon”. Monday, week 1 would run over, and no way was found to make room."
  expect days(tab) == ["Every Mon*", "Every Mon", "Every Tue", "Every Tue"]
  tab.click("Undo")
  expect days(tab)[0] == "Every Mon" and tab.is_disabled("Undo")
}

fn open_with_mondays_pinned() -> BrowserTab {
  tab = open_shops(the_three())
  pin(tab, 1, "Every Mon")
  pin(tab, 2, "Every Mon")
  tab
}

test "hours that leave no room for the pinned shops are refused" {
  tab = open_with_mondays_pinned()
  saved = tab.stored(:local, "territory")
  for (field, typed) in [("Day ends", "08:59"), ("Minutes a drive", "21")] {
    tab.click("Hours and prices")
    tab.type(field, typed)
    tab.click("Save")
    expect refusal(tab) == "Monday, week 1 would run over with just its pinned shops: Anna, Bo."
  }

  tab.click("Hours and prices")
  tab.click("Monday")
  tab.click("Save")
  expect refusal(tab) == "Monday can't be a day off, since it has pinned shops: Anna, Bo."
  expect tab.stored(:local, "territory") == saved

  pin(tab, 2, "Any day")
  tab.click("Hours and prices")
  tab.type("Day ends", "08:40")
  tab.click("Save")
  expect days(tab)[0] == "Every Mon*" and days(tab)[1..].sorted() == ["Doesn't fit", "Every Tue"]
  expect lost(tab) == "$40"
}

test "a change that a pinned shop has no room for is refused" {
  tab = open_with_mondays_pinned()
  saved = tab.stored(:local, "territory")
  no_room = "Monday, week 1 would run over, and no way was found to make room."
  tab.click(card(1, ".shop-name"))
  tab.type("Minutes a visit", "21")
  tab.click("Save")
  expect refusal(tab) == "Anna can't be pinned to “Every Mon”. {no_room}"

  tab.click(card(2, ".shop-name"))
  tab.type("Neighborhood", "Hill")
  tab.click("Save")
  expect refusal(tab) == "Bo can't be pinned to “Every Mon”. {no_room}"

  tab.click(card(1, ".shop-name"))
  tab.click("Monday")
  tab.click("Save")
  expect refusal(tab) == "Anna can't be pinned to “Every Mon”. It's closed on Mondays."
  expect tab.stored(:local, "territory") == saved
}

test "a pin holds against suggestions and a replan that would save more" {
  anna = Shop { ..weekly(1, "Anna", 0), call_minutes: 40 }
  bo = Shop {
    ..anna,
    id: 2,
    name: "Bo",
    weekly_sales: 30,
    shelf: 120,
    frequency: :monthly,
    first_day: none,
  }

  tab = open_with(SavedTerritory { ..board_of([anna, bo]), settings: an_hour_on([:monday]) })
  expect tab.texts(css(".suggestion .shop-name")).has("Anna")
  pin(tab, 1, "Every Mon")
  expect tab.count(css(".suggestion")) == 0
  tab.click(role(:tab, "Calendar"))
  tab.click("Replan")
  expect days(tab) == ["Every Mon*", "Doesn't fit"] and lost(tab) == "$120"

  pin(tab, 1, "Any day")
  tab.click(role(:tab, "Calendar"))
  tab.click("Replan")
  expect days(tab) == ["Doesn't fit", "Mon, wk 1"] and lost(tab) == "$40"
  expect to_tell(tab) == ["Harbor Anna Every Mon No visits", "Harbor Bo No visits Mon, wk 1"]
}

fn drag_to_day(tab: BrowserTab, name: Str, from: Int, to: Int) {
  expect run_sheet(tab, from).has(name)
  tab.drag(css(".day .shop-name", text: name), css("[data-day='{to}']"))
}

test "a shop can't be dragged to a day when it's closed" {
  tab = open_shops(with_dee())
  drag_to_day(tab, "Dee", 1, 7)
  expect tab.is_visible("Dee can't be pinned to “Every Mon”. It's closed on Mondays.")
  expect tab.is_disabled("Undo") and tab.count(css("dialog")) == 0
}

test "a drag to a tile pins a shop, and a drag to another column unpins it" {
  tab = open_shops(the_three() + [Shop { ..weekly(4, "Eve", 1), frequency: :fortnightly }])
  drag_to_day(tab, "Eve", 1, 22)
  expect days(tab) == ["Every Mon", "Every Mon", "Every Tue", "Tue, wk 2 & 4*"]
  drag_to(tab, 4, "monthly")
  expect tab.is_visible("Eve was unpinned, since its column changed.")
  expect days(tab)[3] == "Tue, wk 1"
  tab.click("Undo")
  expect days(tab)[3] == "Tue, wk 2 & 4*"
}

test "a drag shows the days that it would pin, and changes nothing if it's given up" {
  tab = open_shops(the_three() + [Shop { ..weekly(4, "Eve", 1), frequency: :fortnightly }])
  _ = run_sheet(tab, 1)
  tab.hover(css(".day .shop-name", text: "Eve"))
  tab.pointer_down()
  tab.point_at(css("[data-day='22']"), 30.0, 30.0)
  expect tab.texts(css(".tile.target .date")) == ["Tue Mar 9", "Tue Mar 23"]
  if each("escape", "away") == "escape" { tab.press("escape") } else { tab.hover(css("h1")) }
  tab.pointer_up()
  expect tab.count(css(".target, .held, dialog")) == 0 and tab.is_disabled("Undo")

  tab.click(css(".day .shop-name", text: "Eve"))
  expect tab.value("Name") == "Eve"
}

test "a finger that rests on a shop drags it" {
  tab = open_blank_tab()
  tab.add_touch_screen()
  tab.store(:local, "territory", json.encode(board_of(the_three())))
  tab.visit("/")
  _ = run_sheet(tab, 0)
  tab.finger_down(css(".day .shop-name", text: "Anna"), 5.0, 5.0)
  wait(1s)
  tab.finger_move(css("[data-day='8']"), 30.0, 30.0)
  tab.finger_up()
  expect days(tab) == ["Every Tue*", "Every Mon", "Every Tue"]
}

test "on a phone, a drag to the top edge scrolls to the tiles" {
  tab = open_shops(the_three())
  tab.resize(390, 400)
  _ = run_sheet(tab, 22)
  tab.hover(css(".day .shop-name", text: "Cy"))
  tab.pointer_down()
  expect tab.bounding_box(css("[data-day='0']")).y < 0.0
  tab.point_at(css(".day"), 50.0, 5.0 - tab.bounding_box(css(".day")).y)
  wait(3s)
  expect tab.bounding_box(css("[data-day='0']")).y > 0.0
}

// Each row has a name, and its "Pinned to" cell. Stops short of pressing Import.
fn paste_pins(tab: BrowserTab, rows: [(Str, Str)]) {
  lines = rows.map(((name, pin)) => "{name},Harbor,10,40,20,weekly,{pin}")
  paste_shops(tab, "Name,Area,Sales,Shelf,Minutes,Visits,Pinned to\n{lines.join("\n")}")
}

// Their ids are in the order of their rows.
fn open_imported_route() -> BrowserTab {
  tab = open_shops([])
  paste_pins(tab, [("Dee", ""), ("Anna", "every tue"), ("Bo", "Every Tue"), ("Cy", "Every Mon")])
  tab.click("Import")
  expect days(tab) == ["Every Mon", "Every Tue*", "Every Tue*", "Every Mon*"]
  tab
}

test "a file's pins come before its other shops, and two of them can swap days" {
  tab = open_imported_route()
  expect to_tell(tab).size == 4
  paste_pins(tab, [("Anna", "Every Mon"), ("Cy", "Every Tue")])
  tab.click("Import")
  expect days(tab) == ["Every Mon", "Every Mon*", "Every Tue*", "Every Tue*"]
}

test "a pin that's refused, unreadable or wrong for its column stops the import at its row" {
  tab = open_imported_route()
  saved = tab.stored(:local, "territory")
  (cell, reason) = each(
    (
      "Every Tue",
      "Dee can't be pinned to “Every Tue”. Tuesday, week 1 would run over, and no way was found to make room.",
    ),
    ("Every Sun", "Dee can't be pinned to “Every Sun”. Sunday isn't a working day."),
    (`"Mon, wk 2"`, "“Mon, wk 2” is for the Monthly column, and this shop is in Weekly."),
    (
      "soon",
      "Pinned to must be blank, or days such as “Every Tue”, “Tue, wk 2 & 4” or “Tue, wk 3”.",
    ),
  )
  paste_pins(tab, [("Anna", "Every Tue"), ("Dee", cell), ("Bo", "Every Tue")])
  if not tab.is_disabled("Import") { tab.click("Import") }
  expect tab.texts(css(".verdict")) == ["Row 3: {reason}"] and tab.is_disabled("Import")
  expect tab.stored(:local, "territory") == saved

  tab.type(css("textarea"), "Name,Area,Sales,Shelf\nDee,Harbor,10,40")
  expect tab.texts(css(".verdict")) == ["0 shops will be added, and 1 updated."]
}

test "importing the download changes nothing, with or without its pins" {
  tab = open_imported_route()
  saved = tab.stored(:local, "territory")
  tab.click("More")
  tab.click("Download shops as CSV")
  lines = tab.downloads()[0].body.utf8_lossy().lines().map(line => Text(line))
  expect lines[0].ends_with(",Pinned to") and lines[2].ends_with(",Every Tue")
  for file in [lines, lines.map(line => Text(line.cut_last(',').0))] {
    paste_shops(tab, file.join("\n"))
    tab.click("Import")
    expect tab.count(css("dialog")) == 0 and tab.stored(:local, "territory") == saved
  }
}

test "an import that changes columns says which shops it has unpinned" {
  tab = open_imported_route()
  paste_shops(
    tab,
    "Name,Area,Sales,Shelf,Visits\nCy,Harbor,10,40,monthly\nBo,Harbor,10,40,not ranked",
  )
  tab.click("Import")
  expect tab.is_visible("2 shops were unpinned, since their columns changed: Bo, Cy.")
  expect tab.texts(css(".shop-card:has(.pin) .shop-name")) == ["Anna"]
}

test "an import that unpins more than ten shops names ten of them" {
  names = List.filled_by(11, at => "S{(at + 1).zero_pad(2)}")
  tab = open_empty([:monday, :tuesday])
  import_rows(
    tab,
    names.map(name => "{name},Town,10,10,15,,weekly,,Every Mon"),
    headings: "{usual_headings},Never suggest,Pinned to",
  )
  import_rows(tab, names.map(name => "{name},Town,10,10,15,,monthly"))
  expect tab.is_visible(
    "11 shops were unpinned, since their columns changed: S01, S02, S03, S04, S05, S06, S07, S08, S09, S10, …"
  )
  expect lost(tab) == "$1,980"
}

// Each ranked shop's days, by its name, which is unique in the sample.
fn days_by_name(tab: BrowserTab) -> Map<Text, Text> {
  tab.click(role(:tab, "Board"))
  whens = tab.texts(css(".shop-card .when"))
  var found = Map<Text, Text>()
  for at, name in tab.texts(css(".shop-card:has(.when) .shop-name")) {
    found[name] = whens[at].replace("Doesn't fit", "No visits")
  }

  found
}

fn expect_pins_and_list(tab: BrowserTab, plain: Map<Text, Text>) {
  now = days_by_name(tab)
  expect tab.texts(css(".lane-weekly .shop-card:has(.pin) .shop-name")).size == 2
  expect now.get("Santos Kiosk") == "Every Tue" and now.get("Green Awning Grocery") == "Every Fri"
  var expected = List<Text>()
  for name, was in plain {
    days_now = now.get(name) else panic("it's still ranked")
    if days_now != was { expected.push("{name},{was},{days_now}") }
  }

  tab.click(role(:tab, "Calendar"))
  tab.click("{expected.size} shops to tell")
  tab.click("Download as CSV")
  file = (tab.downloads().last() else panic("nothing was downloaded")).body.utf8_lossy()
  rows = file.lines()[1..].map(line => line.replace(`"`, ""))
  expect rows.map(row => Text(row.cut(',').1 else "")).sorted() == expected.sorted()

  // The list only draws the rows that are in view.
  shown = tab.texts(css(".shops-to-tell tbody tr:has(.place)")).map(row => row.replace(",", " "))
  expect shown.size > 5
    and shown.map(single_spaced)
      == rows[..shown.size].map(row => single_spaced(row.replace(",", " ")))
  tab.click("Close")
}

test "two pins on the sample hold through all the trades, a replan and short days" {
  set_time_limit(240s)
  tab = open_tab("/")
  plain = days_by_name(tab)
  for (name, to) in [("Santos Kiosk", "Every Tue"), ("Green Awning Grocery", "Every Fri")] {
    tab.press_in(css(".shop-card .shop-name", text: name), "enter")
    tab.type("Pinned to", to)
    tab.click("Save")
    expect figures(tab)[1..3] == ["140 h 55", "7 h 40"]
  }

  expect to_tell(tab).map(row => row.contains("Santos Kiosk")) == [true]
  tab.click("See all trades")
  tab.click("Apply them all")
  expect_pins_and_list(tab, plain)
  tab.click("Replan")
  expect_pins_and_list(tab, plain)
  tab.click("Hours and prices")
  tab.type("Day ends", "11:30")
  tab.click("Save")
  expect_pins_and_list(tab, plain)

  tab.click(css(".to-tell"))
  tab.click("Mark all as told")
  expect tab.texts(css(".to-tell")) == ["Nobody to tell"]
  tab.click("Undo")
  expect_pins_and_list(tab, plain)
}
