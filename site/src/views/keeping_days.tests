// A shop that's on the calendar stays there, on boards that have more shops than hours.
import test_tabs { BrowserTab, css, open_blank_tab, open_tab, role }
import ../rules/saved_territory { SavedTerritory }
import ../rules/shop { Shop }
import ./fixture {
  an_hour_on, card, columns, figures, import_rows, left_out, lost, open_empty, open_with,
  paste_shops, to_tell, weekly,
}

with test_tabs

const headings = "Name,Area,Sales,Shelf,Minutes,Visits"

// A Monday holds one shop. Anna has all four of them, and the other shops don't fit.
fn open_crowded() -> BrowserTab {
  tab = open_with(SavedTerritory { settings: an_hour_on([:monday]) })
  paste_shops(tab, "{headings}\nAnna,Harbor,10,40,40,weekly")
  tab.click("Import")
  rows = ["Bo,Harbor,30,120", "Cy,Harbor,5,20", "Di,Harbor,6,24", "Ed,Harbor,7,28"]
  paste_shops(tab, "{headings}\n{rows.map(row => "{row},40,monthly").join("\n")}")
  tab.click("Import")
  expect plan(tab) == "Anna Anna Anna Anna; not Bo Cy Di Ed; $192"
  tab
}

fn open_after_suggestion() -> BrowserTab {
  tab = open_crowded()
  expect tab.texts(css(".suggestion strong"))[0] == "Saves $164"
  tab.click(css(".suggestion:first-child > button"))
  expect plan(tab) == "Bo Anna Cy Di; not Ed; $28"
  tab
}

fn open_sample_until(day_ends: Str) -> BrowserTab {
  tab = open_tab("/")
  tab.click("Hours and prices")
  tab.type("Day ends", day_ends)
  tab.click("Save")
  tab
}

fn run_sheets(tab: BrowserTab, part: Str = "") -> List<Text> {
  tab.click(role(:tab, "Calendar"))
  tab.set_printing(true)
  sheets = tab.texts(css(".sheets .run-sheet {part}"))
  tab.set_printing(false)
  tab.click(role(:tab, "Board"))
  sheets
}

// The visits in order, the shops that didn't fit, and the loss.
fn plan(tab: BrowserTab) -> Text {
  visits = run_sheets(tab, part: ".shop-name")
  "{visits.join(" ")}; not {left_out(tab).join(" ")}; {lost(tab)}"
}

fn rename(tab: BrowserTab, id: Int, name: Str) {
  tab.click(card(id, ".shop-name"))
  tab.type("Name", name)
  tab.click("Save")
}

test "sorting the cards keeps the days that a suggestion gave" {
  tab = open_after_suggestion()
  tab.click("Biggest losses first")
  expect columns(tab)[3] == "Ed Anna Bo Cy Di"
  expect plan(tab) == "Bo Anna Cy Di; not Ed; $28"
}

test "dragging a card up its column keeps the days that a suggestion gave" {
  tab = open_after_suggestion()
  tab.press_in("Move Ed", "space")
  for _ in 0..3 { tab.press("up") }

  tab.press("space")
  tab.reload()
  expect columns(tab)[3] == "Anna Ed Bo Cy Di"
  expect plan(tab) == "Bo Anna Cy Di; not Ed; $28"
}

test "renaming a shop keeps the days that a suggestion gave" {
  tab = open_after_suggestion()
  rename(tab, 1, "Anne")
  expect plan(tab) == "Bo Anne Cy Di; not Ed; $28"
}

test "sorting and renaming keep the days that all the trades gave" {
  tab = open_crowded()
  tab.click("See all trades")
  tab.click("Apply them all")
  before = plan(tab)
  expect figures(tab)[3] == "4 of 5"
  tab.click("Biggest losses first")
  expect plan(tab) == before
  rename(tab, 1, "Anne")
  expect plan(tab) == before.replace("Anna", "Anne")
}

test "a board that was saved without some of its days opens as it was shown, and stays so" {
  shops = [
    `"id":1,"name":"Anna","weekly_sales":10,"shelf":40,"first_day":7`,
    `"id":2,"name":"Bo","weekly_sales":30,"shelf":120,"first_day":0`,
    `"id":3,"name":"Cy","weekly_sales":5,"shelf":20,"first_day":null`,
    `"id":4,"name":"Di","weekly_sales":6,"shelf":24,"first_day":null`,
    `"id":5,"name":"Ed","weekly_sales":7,"shelf":28,"first_day":null`,
  ].map(shop => "\{{shop}," + `"neighborhood":"Harbor","call_minutes":40,"frequency":"monthly"}`)
  settings = `{"work":{"days":["monday"],"day_minutes":60},"unit_price":1,"week_one":"2027-03-01"}`
  tab = open_blank_tab()
  tab.store(
    :local,
    "territory",
    "\{\"shops\":[{shops.join(",")}],\"settings\":{settings},\"next_id\":6}",
  )
  tab.visit("/")
  expect plan(tab) == "Bo Anna Cy Di; not Ed; $28"
  tab.click("Biggest losses first")
  expect plan(tab) == "Bo Anna Cy Di; not Ed; $28"
  tab.click("Undo")
  rename(tab, 1, "Anne")
  expect plan(tab) == "Bo Anne Cy Di; not Ed; $28"
}

test "sorting the sample's cards changes no run sheet" {
  set_time_limit(120s)
  tab = open_sample_until("14:00")
  expect tab.texts(css(".suggestion strong"))[0] == "Saves $948"
  tab.click(css(".suggestion:first-child > button"))
  (totals, sheets) = (figures(tab), run_sheets(tab))
  expect totals[0] == "$16,620" and totals[3] == "163 of 200" and sheets.size == 20

  tab.click("Biggest losses first")
  expect figures(tab) == totals
  expect run_sheets(tab) == sheets
}

const booked_nobody = "No room was found, so nothing has changed. Replan, on the calendar, may drop other shops for these."

// A day holds one of them. Anna has the Mondays, and Bo has no day.
fn anna_and_bo() -> SavedTerritory {
  anna = Shop { ..weekly(1, "Anna", 0), call_minutes: 40 }
  bo = Shop {
    ..anna,
    id: 2,
    name: "Bo",
    weekly_sales: 30,
    shelf: 120,
    closed: [:tuesday],
    first_day: none,
  }

  SavedTerritory { shops: [anna, bo], settings: an_hour_on([:monday, :tuesday]), next_id: 3 }
}

// What Anna's and Bo's cards say of their days, and the loss.
fn both_days(tab: BrowserTab) -> List<Text> {
  tab.texts(card(1, ".when")) + tab.texts(card(2, ".when")) + [lost(tab)]
}

test "trying to fit a shop in doesn't drop one that saves less, though a replan does" {
  var board = SavedTerritory { ..anna_and_bo(), settings: an_hour_on([:monday]) }
  board.shops[1].frequency = :monthly
  tab = open_with(board)
  tab.click("Try to fit them in")
  expect both_days(tab) == ["Every Mon", "Doesn't fit", "$120"]
  expect tab.is_visible(booked_nobody) and tab.is_disabled("Undo")

  tab.click(role(:tab, "Calendar"))
  tab.click("Replan")
  expect left_out(tab) == ["Anna"] and lost(tab) == "$40"
}

test "a shop that a file changes is booked before a new one that saves more, until a replan" {
  tab = open_empty([:monday])
  import_rows(tab, ["Ace,Town,100,100,200,,weekly", "Bo,Town,1,1,300,,weekly"])
  expect left_out(tab) == ["Bo"]
  import_rows(tab, ["Bo,Town,1,1,250,,weekly", "Cy,Town,1000,1000,250,,weekly"])
  expect left_out(tab) == ["Cy"] and lost(tab) == "$24,000"

  saved = tab.stored(:local, "territory")
  tab.click("Try to fit them in")
  expect tab.is_visible(booked_nobody) and tab.stored(:local, "territory") == saved
  tab.click(role(:tab, "Calendar"))
  tab.click("Replan")
  expect left_out(tab) == ["Bo"] and lost(tab) == "$24"
}

test "trying to fit a shop in gives another a new day, and says so" {
  tab = open_with(anna_and_bo())
  tab.click("Try to fit them in")
  expect both_days(tab) == ["Every Tue", "Every Mon", "$0"]
  expect tab.is_visible("Booked 1 shop and moved 1 other. Every ranked shop fits.")
}

test "trying to fit the sample into short days takes nobody off the calendar" {
  set_time_limit(120s)
  tab = open_sample_until("11:30")
  before = left_out(tab)
  expect before.size == 100
  tab.click("Try to fit them in")
  expect left_out(tab).all(name => before.has(name))
}

test "a new name or new sales change the losses, and nobody's days" {
  tab = open_with(anna_and_bo())
  rename(tab, 1, "Anne")
  expect both_days(tab) == ["Every Mon", "Doesn't fit", "$120"]
  paste_shops(tab, "Name,Area,Sales,Shelf\nAnne,Harbor,42,40")
  tab.click("Import")
  expect both_days(tab) == ["Every Mon", "Doesn't fit", "$128"]
}

test "saving one of the sample's shops after all the trades changes no days" {
  set_time_limit(120s)
  tab = open_sample_until("12:30")
  tab.click("See all trades")
  tab.click("Apply them all")
  (days, waiting) = (tab.texts(css(".shop-card .when")), left_out(tab))
  expect waiting.size == 22
  tab.press_in(css(".shop-card .shop-name", text: "Quick Stop Bodega"), "enter")
  tab.type("Name", each("Quick Stop Bodega", "Quick Shop"))
  tab.click("Save")
  expect tab.texts(css(".shop-card .when")) == days and left_out(tab).size == 22

  tab.click("Try to fit them in")
  expect left_out(tab).size < 22 and left_out(tab).all(name => waiting.has(name))
}

test "adding, changing and deleting an unranked shop change nobody's days" {
  tab = open_with(anna_and_bo())
  tab.click("Add shop")
  tab.type("Name", "Una")
  tab.type("Neighborhood", "Harbor")
  tab.type("Units sold a week", "10")
  tab.type("Units the shelf holds", "40")
  tab.click("Save")
  expect both_days(tab) == ["Every Mon", "Doesn't fit", "$160"] and to_tell(tab).is_empty()

  tab.click(card(3, ".shop-name"))
  tab.type("Minutes a visit", "25")
  tab.click("Save")
  expect both_days(tab) == ["Every Mon", "Doesn't fit", "$160"] and to_tell(tab).is_empty()

  tab.click(card(3, ".shop-name"))
  tab.click("Delete")
  expect both_days(tab) == ["Every Mon", "Doesn't fit", "$120"] and to_tell(tab).is_empty()
}
