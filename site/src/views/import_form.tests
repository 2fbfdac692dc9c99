import test_tabs { BrowserTab, css, open_tab }
import ./fixture { card, columns, four_shops, open_with }

with test_tabs

const box = "Paste cells from a spreadsheet, or drop a CSV file"

fn open_import() -> BrowserTab {
  tab = open_with(four_shops())
  tab.click("More")
  tab.click("Import shops…")
  tab
}

test "pasted rows add new shops and update known ones" {
  tab = open_import()
  expect tab.is_disabled("Import")
  tab.paste(
    box,
    "Name\tArea\tSales\tShelf\nAlba\tHarbor\t30\t50\nEdda\tHill\t1\t1\nFinn\tHill\t1\t1",
  )
  expect tab.texts(css(".verdict")) == ["2 shops will be added, and 1 updated."]
  tab.click("Import")
  expect columns(tab) == ["Dara Edda Finn", "Bruno", "Alba", "Cleo"]
  expect tab.texts(card(1, ".loss")) == ["−$100"]
}

test "one bad row stops the whole import" {
  tab = open_import()
  tab.paste(box, "Name,Area,Sales,Shelf\nEdda,Hill,1,1\nFinn,Hill,1,")
  expect tab.texts(css(".verdict"))
    == ["Row 3: Shelf space must be a whole number from 0 to 100,000."]
  expect tab.is_disabled("Import")
}

test "a file that isn't text is refused" {
  tab = open_import()
  tab.add_file("shops.xlsx", "application/zip", [0x50, 0x4b, 0xff, 0xfe])
  tab.drop_files(css(".drop-zone"), ["shops.xlsx"])
  expect tab.is_visible("That file can't be read. Save it as CSV in UTF-8, under 2 MB.")
}

test "a download can be imported in another browser, where it replaces the sample" {
  first = open_with(four_shops())
  first.click("More")
  first.click("Download shops as CSV")
  second = open_tab("/", browser: "laptop")
  second.add_file("shops.csv", "text/csv", first.downloads()[0].body)
  second.click("Import your own")
  expect second.is_checked("Remove the 200 shops on the board first")
  second.drop_files(css(".drop-zone"), ["shops.csv"])
  second.click("Import")
  expect columns(second) == ["Dara", "Bruno", "Alba", "Cleo"]
  expect second.count(css(".notice")) == 0
}
