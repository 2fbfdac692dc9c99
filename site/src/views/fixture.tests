// The boards that the page's tests start from, and the steps and readings that they share.
import json
import test_tabs { BrowserTab, TestFile, css, open_blank_tab, role }
import time
import ../rules/cycle { Day, Weekday }
import ../rules/saved_territory { SavedTerritory }
import ../rules/settings { Settings }
import ../rules/shop { Name, Shop }
import ../rules/work_week { WorkWeek }

// Four shops, whose figures are easy to work out by hand. A unit sells for $5, a drive takes 20
// minutes, and the salesperson works two hours on Mondays and Tuesdays.
//
//   Alba   Mondays of weeks 1 and 3   wants 120 units, gets 80, and loses $200
//   Bruno  every Monday               wants 40, and would get them from fortnightly visits
//   Cleo   Tuesday of week 2          wants 24, gets 15, and loses $45
//   Dara   isn't ranked               wants 32, and loses $160
pub fn four_shops() -> SavedTerritory {
  SavedTerritory {
    shops: [
      Shop {
        id: 1,
        name: "Alba",
        neighborhood: "Harbor",
        weekly_sales: 30,
        shelf: 40,
        call_minutes: 20,
        frequency: :fortnightly,
        first_day: 0,
      },
      Shop {
        id: 2,
        name: "Bruno",
        neighborhood: "Harbor",
        weekly_sales: 10,
        shelf: 25,
        call_minutes: 20,
        frequency: :weekly,
        first_day: 0,
      },
      Shop {
        id: 3,
        name: "Cleo",
        neighborhood: "Hill",
        weekly_sales: 6,
        shelf: 15,
        call_minutes: 30,
        closed: [:monday],
        frequency: :monthly,
        first_day: 8,
      },
      Shop {
        id: 4,
        name: "Dara",
        neighborhood: "Hill",
        weekly_sales: 8,
        shelf: 20,
        call_minutes: 10,
      },
    ],
    settings: Settings {
      work: WorkWeek { days: [:monday, :tuesday], day_minutes: 120 },
      unit_price: 5,
      // This is the day on which a test's clock starts.
      week_one: time.Date.parse("2027-03-01") else panic("that's a date"),
    },
    next_id: 5,
  }
}

// The day runs from 8:00 to 9:00, a drive takes 20 minutes, and a unit sells for $1.
pub fn an_hour_on(days: [Weekday]) -> Settings {
  Settings { ..four_shops().settings, work: WorkWeek { days, day_minutes: 60 }, unit_price: 1 }
}

// An hour holds two of these if they share a drive.
pub fn weekly(id: Int, name: Name, first_day: Day?, neighborhood: Name = "Harbor") -> Shop {
  Shop {
    id,
    name,
    neighborhood,
    weekly_sales: 10,
    shelf: 40,
    call_minutes: 20,
    frequency: :weekly,
    first_day,
  }
}

pub fn open_with(territory: SavedTerritory) -> BrowserTab {
  tab = open_blank_tab()
  tab.store(:local, "territory", json.encode(territory))
  tab.visit("/")
  tab
}

// The board has no shops. Its day runs from 8:00 to 16:00, a drive takes 20 minutes, and a unit
// sells for $6.
pub fn open_empty(days: [Weekday]) -> BrowserTab {
  settings = Settings { work: WorkWeek { days }, week_one: four_shops().settings.week_one }
  open_with(SavedTerritory { settings })
}

// The summary's four figures: the loss, the time on the route, the longest day, and the shops on
// the calendar.
pub fn figures(tab: BrowserTab) -> List<Text> { tab.texts(css(".summary dt + dd")) }

pub fn lost(tab: BrowserTab) -> Text { figures(tab)[0] }

// The names of the shops that didn't fit.
pub fn left_out(tab: BrowserTab) -> List<Text> { tab.texts(css("section.left-out .shop-name")) }

// Each line that the open dialog says of the file that it's been given.
pub fn verdict(tab: BrowserTab) -> List<Text> { tab.texts(css(".verdict p")) }

// The names in each column, from "Not ranked" to "Monthly".
pub fn columns(tab: BrowserTab) -> List<Text> {
  ["unranked", "weekly", "fortnightly", "monthly"].map(
    name => tab.texts(css(".lane-{name} .shop-name")).join(" ")
  )
}

pub fn card(id: Int, part: Str = "") -> Text { css("[data-shop='{id}'] {part}") }

pub fn drag_to(tab: BrowserTab, id: Int, column: Str) {
  tab.drag(card(id), css(".lane-{column} ul"))
}

// Stops short of pressing Import.
pub fn paste_shops(tab: BrowserTab, text: Str) {
  tab.click("More")
  tab.click("Import shops…")
  tab.paste("Paste cells from a spreadsheet, or drop a CSV file", text)
}

pub const usual_headings =
  "Name,Neighborhood,Units sold a week,Shelf space,Minutes a visit,Closed on,Visits"

pub fn import_rows(tab: BrowserTab, rows: [Text], headings: Str = usual_headings) {
  paste_shops(tab, "{headings}\n{rows.join("\n")}")
  tab.click("Import")
}

pub fn download_backup(tab: BrowserTab) -> TestFile {
  tab.click("More")
  tab.click("Download a backup")
  tab.downloads().last() else panic("nothing was downloaded")
}

// Stops short of pressing Restore.
pub fn choose_backup(tab: BrowserTab, body: [u8]) {
  tab.add_file("backup.json", "application/json", body)
  tab.click("More")
  tab.click("Restore a backup…")
  tab.drop_files(css(".drop-zone"), ["backup.json"])
}

// The rows of the calendar's list of shops to tell, which it checks against the count.
pub fn to_tell(tab: BrowserTab) -> List<Text> {
  tab.click(role(:tab, "Calendar"))
  tab.click(css(".to-tell"))
  rows = tab.texts(css(".shops-to-tell tbody tr"))
  count = if rows.is_empty() { "Nobody" } else { rows.size.with_noun("shop", "shops") }
  tab.click("Close")
  expect tab.texts(css(".to-tell")) == ["{count} to tell"]
  tab.click(role(:tab, "Board"))
  rows
}
