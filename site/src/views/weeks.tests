import test_tabs { BrowserTab, css, role, wait }
import ../rules/saved_territory { SavedTerritory }
import ./fixture { four_shops, open_with }

with test_tabs

fn open_calendar(territory: SavedTerritory) -> BrowserTab {
  tab = open_with(territory)
  tab.click(role(:tab, "Calendar"))
  tab
}

fn tile(day: Int, part: Str = "") -> Text { css("[data-day='{day}'] {part}") }

test "each working day shows its date, its length and its neighborhoods" {
  tab = open_calendar(four_shops())
  expect tab.texts(css(".tile .heading")) == [
    "Mon Today 1 h", "Tue Mar 2 0 min", "Mon Mar 8 40 min", "Tue Mar 9 50 min",
    "Mon Mar 15 1 h", "Tue Mar 16 0 min", "Mon Mar 22 40 min", "Tue Mar 23 0 min",
  ]
  expect tab.texts(css(".tile .leg")) == ["Harbor 2", "Harbor 1", "Hill 1", "Harbor 2", "Harbor 1"]
}

test "a day's bar and run sheet give each drive and call its time" {
  var territory = four_shops()
  territory.shops[3].frequency = :monthly
  territory.shops[3].first_day = 14
  tab = open_calendar(territory)
  tab.click(tile(14))
  expect tab.texts(css(".day h2, .day p")) == ["Monday, week 3 Mar 15", "3 visits, 8:00 to 9:30"]
  expect tab.texts(css(".day h3, .day li")) == [
    "Harbor 20 min drive",
    "8:20 Alba Fortnightly",
    "8:40 Bruno Weekly",
    "Hill 20 min drive",
    "9:20 Dara Monthly",
  ]
  expect tab.attribute(tile(14, ".bar"), "viewBox") == "0 0 120 1"
  expect tab.attribute(tile(14, "g:last-of-type .drive"), "x") == "60"
  expect tab.attribute(tile(14, "g:last-of-type .call"), "x") == "80"
  expect tab.attribute(tile(14, "g:last-of-type .call"), "width") == "10"

  tab.click(tile(1))
  expect tab.is_visible("There are no visits on this day.")
}

test "lunch is on the sheet and the bar, first thing, between calls or before a drive" {
  (due, sheet, lunch_x) = each(
    (39, "8:00 Lunch 25 min, Harbor, 8:45 Alba, 9:05 Bruno, Hill, 9:45 Dara", "0"),
    (40, "Harbor, 8:20 Alba, 8:40 Lunch 25 min, 9:05 Bruno, Hill, 9:45 Dara", "40"),
    (89, "Harbor, 8:20 Alba, 8:40 Bruno, 9:00 Lunch 25 min, Hill, 9:45 Dara", "60"),
  )
  var territory = four_shops()
  territory.shops[3].frequency = :monthly
  territory.shops[3].first_day = 0
  territory.settings.lunch_by = 8 * 60 + due
  territory.settings.work.lunch = 25
  tab = open_calendar(territory)
  expect tab.texts(css(".day p")) == ["3 visits, 8:00 to 9:55"]
  var rows = tab.texts(css(".day h3, .day li")).join(", ")
  for detail in [" 20 min drive", " Weekly", " Fortnightly", " Monthly"] {
    rows = rows.replace(detail, "")
  }

  expect rows == sheet and tab.texts(tile(0, ".length")) == ["1 h 30"]
  expect tab.attribute(tile(0, ".bar"), "viewBox") == "0 0 120 1"
  expect tab.attribute(tile(0, ".lunch"), "x") == lunch_x
  expect tab.attribute(tile(0, ".lunch"), "width") == "25"
  expect tab.attribute(tile(0, "g:last-of-type .drive"), "x") == "85"
  expect tab.attribute(tile(0, "g:last-of-type .call"), "x") == "105"
  expect tab.count(tile(1, ".lunch")) == 0
}

test "a search picks out the days of a shop's visits" {
  tab = open_calendar(four_shops())
  tab.type("Find a shop or neighborhood", "alba")
  expect tab.texts(css(".tile:not(.dimmed) .date")) == ["Mon Today", "Mon Mar 15"]
  expect tab.texts(css(".tile .found")) == ["Alba", "Alba"]
  expect tab.texts(css(".day .found")) == ["8:20 Alba Fortnightly"]
}

test "a page that's left open moves on to the next working day" {
  tab = open_calendar(four_shops())
  wait(48h)
  expect tab.count(css(".today")) == 0
  expect tab.texts(css(".day h2")) == ["Monday, week 2 Mar 8"]
}

test "a printout has a run sheet for each working day, and names the shops that didn't fit" {
  var territory = four_shops()
  territory.shops[2].closed = [:monday, :tuesday]
  tab = open_calendar(territory)
  tab.set_printing(true)
  expect tab.texts(css(".run-sheet h2")).size == 8
  expect tab.texts(css(".run-sheet .shop-name"))
    == ["Alba", "Bruno", "Bruno", "Alba", "Bruno", "Bruno"]
  expect tab.texts(css("section.left-out .shop-name")) == ["Cleo"]
}

test "once the cycle's last working day is over, the calendar has the next cycle's dates" {
  tab = open_calendar(four_shops())

  // That's the Saturday of week 4, March 27.
  wait(26 * 24h)
  expect tab.texts(css(".day h2")) == ["Monday, week 1 Mar 29"]
  expect tab.texts(tile(22, ".date")) == ["Tue Apr 20"]
}

// The first and last dates on the tiles, and then the same of the printed sheets.
fn date_range(tab: BrowserTab) -> List<Text> {
  tiles = tab.texts(css(".tile .date"))
  tab.set_printing(true)
  sheets = tab.texts(css(".sheets h2 small"))
  tab.set_printing(false)
  [tiles[0], tiles[19], sheets[0], sheets[19]]
}

fn printed_visits(tab: BrowserTab) -> List<Text> {
  tab.set_printing(true)
  visits = tab.texts(css(".sheets p, .sheets h3, .sheets li"))
  tab.set_printing(false)
  visits
}

test "the next cycle has the same visits 28 days later, on the screen and on paper" {
  set_time_limit(120s)
  var territory = four_shops()
  territory.settings.work.days = [:monday, :tuesday, :wednesday, :thursday, :friday]
  tab = open_calendar(territory)

  // That's the last Friday, March 26.
  wait(25 * 24h)
  expect date_range(tab) == ["Mon Mar 1", "Fri Today", "Mar 1", "Mar 26"]
  visits = printed_visits(tab)
  tab.click(tile(0))
  tab.click("Next cycle")
  expect date_range(tab) == ["Mon Mar 29", "Fri Apr 23", "Mar 29", "Apr 23"]
  expect tab.texts(css(".day h2")) == ["Monday, week 1 Mar 29"]
  expect printed_visits(tab) == visits
  expect tab.count(css(".today")) == 0 and tab.is_disabled("Undo")

  wait(24h)
  tab.reload()
  tab.click(role(:tab, "Calendar"))
  expect tab.texts(css(".segmented [aria-pressed=true]")) == ["This cycle"]
  expect date_range(tab) == ["Mon Mar 29", "Fri Apr 23", "Mar 29", "Apr 23"]
  tab.click("Next cycle")
  expect date_range(tab) == ["Mon Apr 26", "Fri May 21", "Apr 26", "May 21"]
}

test "a printed run sheet has the whole of a long name" {
  var territory = four_shops()
  territory.shops[0].name = "Supermercado Nuestra Señora de Guadalupe, Sucursal Norte"
  tab = open_calendar(territory)
  tab.resize(720, 1000)
  tab.set_printing(true)
  expect not tab.overflows_horizontally(css(".sheets .shop-name"))
}
