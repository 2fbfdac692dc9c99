import test_tabs { BrowserTab, css, open_tab }
import ../rules/work_week { WorkWeek }
import ./fixture {
  card, columns, figures, four_shops, import_rows, open_empty, open_with, paste_shops,
  usual_headings, verdict,
}

with test_tabs

const box = "Paste cells from a spreadsheet, or drop a CSV file"

fn open_import() -> BrowserTab {
  tab = open_with(four_shops())
  tab.click("More")
  tab.click("Import shops…")
  tab
}

test "pasted rows add new shops and update known ones" {
  tab = open_import()
  expect tab.is_disabled("Import")
  tab.paste(
    box,
    "Name\tArea\tSales\tShelf\nAlba\tHarbor\t30\t50\nEdda\tHill\t1\t1\nFinn\tHill\t1\t1",
  )
  expect tab.texts(css(".verdict")) == ["2 shops will be added, and 1 updated."]
  tab.click("Import")
  expect columns(tab) == ["Dara Edda Finn", "Bruno", "Alba", "Cleo"]
  expect tab.texts(card(1, ".loss")) == ["−$100"]
}

test "one bad row stops the whole import" {
  tab = open_import()
  tab.paste(box, "Name,Area,Sales,Shelf\nEdda,Hill,1,1\nFinn,Hill,1,")
  expect tab.texts(css(".verdict"))
    == ["Row 3: Shelf space must be a whole number from 0 to 100,000."]
  expect tab.is_disabled("Import")
}

test "a file that isn't text is refused" {
  tab = open_import()
  tab.add_file("shops.xlsx", "application/zip", [0x50, 0x4b, 0xff, 0xfe])
  tab.drop_files(css(".drop-zone"), ["shops.xlsx"])
  expect tab.is_visible("That file can't be read. Save it as CSV in UTF-8, under 2 MB.")
}

test "a download can be imported in another browser, where it replaces the sample" {
  set_time_limit(120s)
  first = open_with(four_shops())
  first.click("More")
  first.click("Download shops as CSV")
  second = open_tab("/", browser: "laptop")
  second.add_file("shops.csv", "text/csv", first.downloads()[0].body)
  second.click("Import your own")
  expect second.is_checked("Remove the 200 shops on the board first")
  second.drop_files(css(".drop-zone"), ["shops.csv"])
  second.click("Import")
  expect columns(second) == ["Dara", "Bruno", "Alba", "Cleo"]
  expect second.count(css(".banner")) == 0
}

fn paste_on_empty_board(text: Str) -> BrowserTab {
  tab = open_empty(WorkWeek {}.days)
  paste_shops(tab, text)
  tab
}

fn closed_days(tab: BrowserTab, id: Int = 1) -> List<Text> {
  tab.click(card(id, ".shop-name"))
  days = ["Monday", "Tuesday", "Wednesday", "Thursday", "Friday", "Saturday", "Sunday"]
  days.filter(day => tab.is_checked(day)).map(day => Text(day))
}

test "closed days are read under the heading “Closed days”" {
  tab = paste_on_empty_board(
    "Name,Neighborhood,Units sold a week,Shelf space,Closed days,Visits\nCorner Deli,Old Town,24,36,Mon,weekly"
  )
  expect verdict(tab) == ["1 shop will be added, and 0 updated."]
  tab.click("Import")
  expect tab.texts(card(1, ".when")) == ["Every Tue"] and tab.is_visible("4 visits in all")
  expect closed_days(tab) == ["Monday"]
}

test "a file may have semicolons, other headings, commas in its numbers and any capitals" {
  tab = open_empty([:monday, :tuesday])
  import_rows(
    tab,
    ["Anna;Harbor;1,000;1,400;Mon/Wed;Fortnightly", "Bo;harbor;7;28;tues;MONTHLY"],
    headings: "Shop;Area;Sales;Shelf;Closed;Frequency",
  )
  expect tab.texts(card(1, "p > *")) == ["Harbor", "Tue, wk 1 & 3"]
  expect tab.texts(card(2, "p > *")) == ["Harbor", "Mon, wk 1"]
  expect figures(tab)[..2] == ["$7,200", "1 h 45"]
  expect closed_days(tab) == ["Monday", "Wednesday"]
  tab.click("Cancel")
  expect closed_days(tab, id: 2) == ["Tuesday"]
}

test "the first five bad rows are named, and the rest are counted" {
  minutes = ["0", "481", "1.5", "-1", "x", "0", "0"]
  rows = List.filled_by(7, at => "S0{at + 1},Town,10,10,{minutes[at]},,weekly")
  tab = open_empty([:monday, :tuesday])
  paste_shops(tab, "{usual_headings}\n{rows.join("\n")}")
  named = List.filled_by(
    5,
    at => "Row {at + 2}: A visit must take a whole number of minutes from 1 to 480.",
  )
  expect verdict(tab) == named + ["…and 2 more."] and tab.is_disabled("Import")
}

test "columns that will be skipped are named, and don't stop the import" {
  tab = paste_on_empty_board(
    "Name,Phone,Area,Sales,Shelf,Shut on\nCorner Deli,555 0100,Old Town,24,36,Mon"
  )
  expect verdict(tab) == [
    "These columns will be skipped: “Phone”, “Shut on”.",
    "1 shop will be added, and 0 updated.",
  ]
  tab.click("Import")
  expect closed_days(tab).is_empty()
}

test "a column with no heading is named by its number, unless it's blank" {
  tab = paste_on_empty_board("Name,Area,Sales,Shelf,,\nCorner Deli,Old Town,24,36,Mon,")
  expect verdict(tab) == [
    "This column will be skipped: column 5 (no heading).",
    "1 shop will be added, and 0 updated.",
  ]
}

test "no column of the sample's download is skipped" {
  set_time_limit(120s)
  tab = open_tab("/")
  tab.click("More")
  tab.click("Download shops as CSV")
  tab.add_file("shops.csv", "text/csv", tab.downloads()[0].body)
  tab.click("Import your own")
  tab.drop_files(css(".drop-zone"), ["shops.csv"])
  expect verdict(tab) == ["200 shops will be added, and 0 updated."]
}

test "a mark under “Never suggest” that isn't understood is reported" {
  tab = paste_on_empty_board(
    "Name,Area,Sales,Shelf,Never suggest\nCorner Deli,Old Town,24,36,never"
  )
  expect verdict(tab) == ["Row 2: Never suggest must be yes, no or blank."]
}

test "a second import keeps the shops that the first one added to the sample" {
  set_time_limit(120s)
  tab = open_tab("/")
  paste_shops(tab, "Name,Area,Sales,Shelf\nEdda,Hill,1,1")
  tab.click("Remove the 200 shops on the board first")
  tab.click("Import")
  paste_shops(tab, "Name,Area,Sales,Shelf\nFinn,Hill,1,1")
  tab.click("Import")
  expect tab.texts(css(".lane-unranked .shop-name")).has("Edda")
}

test "a file that's refused leaves what was pasted" {
  tab = open_import()
  tab.paste(box, "Name,Area,Sales,Shelf\nEdda,Hill,1,1")
  tab.add_file(
    "shops.csv",
    "text/csv",
    each([0x50, 0x4b, 0xff, 0xfe], "x".repeat(2_000_001).into_bytes()),
  )
  tab.drop_files(css(".drop-zone"), ["shops.csv"])
  expect tab.value(box) == "Name,Area,Sales,Shelf\nEdda,Hill,1,1"
}

test "ditto marks stop the import, and the first row that has one is named" {
  rows = each(
    `Name,Neighborhood,Sales,Shelf|Anna,Harbor,10,10|Bo,",20,20|Cy,",30,30|Dee,Hill,40,40`,
    `Name,Neighborhood,Sales,Shelf,Owner|Anna,Harbor,10,10,Lee|Bo,Harbor,20,20,"|Cy,Harbor,30,30,"|Dee,Hill,40,40,Kim`,
  )
  tab = paste_on_empty_board(rows.replace("|", "\n").replace(",", each("\t", ",")))
  expect verdict(tab)
    == ["Row 3: A quotation mark stands alone in a cell. Write the cell out in full."]
  expect tab.is_disabled("Import")
}

test "cells that are properly quoted are imported, and so is their download" {
  tab = paste_on_empty_board(
    `Name,Neighborhood,Sales,Shelf,Address|"Joe ""Big"" Deli",Harbor,10,10,"12 Quay St,|back door"|Bo,Hill,20,20,`.replace(
      "|",
      "\n",
    )
  )
  expect verdict(tab)
    == ["This column will be skipped: “Address”.", "2 shops will be added, and 0 updated."]
  tab.click("Import")
  expect tab.texts(css(".lane-unranked .shop-name")) == [`Joe "Big" Deli`, "Bo"]

  tab.click("More")
  tab.click("Download shops as CSV")
  paste_shops(tab, tab.downloads()[0].body.utf8_lossy())
  expect verdict(tab) == ["0 shops will be added, and 2 updated."]
}

const every_heading = "Name,Neighborhood,Units sold a week,Shelf space,Minutes a visit,Closed on,Visits,Never suggest,Pinned to"

fn open_with_dee() -> BrowserTab {
  tab = open_empty([:monday, :tuesday])
  paste_shops(tab, "{every_heading}\nDee,Hill,10,10,45,Tue,Weekly,yes,Every Mon")
  tab.click("Import")
  tab
}

fn downloaded_rows(tab: BrowserTab) -> List<Text> {
  tab.click("More")
  tab.click("Download shops as CSV")
  tab.downloads()[0].body.utf8_lossy().lines()[1..].map(line => Text(line))
}

test "a row that's cut short is named, and its shop keeps what the row doesn't reach" {
  tab = open_with_dee()
  paste_shops(tab, "{every_heading}\nDee,Hill,12,10\nEve,Hill,10,10")
  warned = verdict(tab)
  tab.click("Import")
  expect downloaded_rows(tab)
    == ["Dee,Hill,12,10,45,Tue,Weekly,yes,Every Mon", "Eve,Hill,10,10,15,,Not ranked,,"]
  expect warned == [
    "Rows 2 and 3 end before a column that's read. A shop that's on the board keeps what it has there.",
    "1 shop will be added, and 1 updated.",
  ]
}

test "the first five rows that are cut short are named, and the rest are counted" {
  (count, named) = each(
    (1, "Row 3 ends"),
    (5, "Rows 3, 4, 5, 6 and 7 end"),
    (7, "Rows 3, 4, 5, 6, 7 and 2 more end"),
  )

  // Al's row only lacks a cell that's skipped.
  rows = List.filled_by(count, at => "Shop {at},Hill,1,1,555").join("\n")
  tab = paste_on_empty_board("Name,Area,Sales,Shelf,Phone,Closed,Notes\nAl,Hill,1,1,555,\n{rows}")
  expect tab.texts(css(".verdict .short"))
    == ["{named} before a column that's read. A shop that's on the board keeps what it has there."]
}

test "a row that lacks one of the four needed cells stops the import" {
  tab = open_with_dee()
  paste_shops(tab, "{every_heading}\nDee,Hill,10")
  expect verdict(tab) == ["Row 2: Shelf space must be a whole number from 0 to 100,000."]
  expect tab.is_disabled("Import")
}

test "blank cells clear a shop's closed days, its lock and its pin, with no warning" {
  tab = open_with_dee()
  paste_shops(tab, "{every_heading}\nDee,Hill,12,10,45,,Weekly,,")
  expect verdict(tab) == ["0 shops will be added, and 1 updated."]
  tab.click("Import")
  expect downloaded_rows(tab) == ["Dee,Hill,12,10,45,,Weekly,,"]
}
