import test_tabs { BrowserTab, css, open_tab, role }
import ./fixture {
  card, choose_backup, download_backup, four_shops, open_with, paste_shops, to_tell,
}

with test_tabs

const three_to_tell: List<Text> = [
  "Harbor Bruno Every Mon No visits",
  "Hill Abe No visits Every Tue",
  "Hill Cleo Tue, wk 2 Every Tue",
]

fn open_with_changes() -> BrowserTab {
  tab = open_with(four_shops())
  expect to_tell(tab).is_empty()
  rows = "Cleo,Hill,6,15,Mon,weekly\nBruno,Harbor,10,25,,not ranked\nAbe,Hill,1,1,Mon,weekly"
  paste_shops(tab, "Name,Area,Sales,Shelf,Closed,Visits\n{rows}")
  tab.click("Import")
  tab
}

fn open_list(tab: BrowserTab) {
  tab.click(role(:tab, "Calendar"))
  tab.click(css(".to-tell"))
}

test "shops are listed with their old and new days, after a reload and in a backup" {
  tab = open_with_changes()
  expect to_tell(tab) == three_to_tell
  tab.reload()
  expect to_tell(tab) == three_to_tell

  other = open_tab("/", browser: "laptop")
  choose_backup(other, download_backup(tab).body)
  other.click("Restore")
  expect to_tell(other) == three_to_tell
}

test "the list can be downloaded" {
  tab = open_with_changes()
  open_list(tab)
  tab.click("Download as CSV")
  expect tab.downloads()[0].name == "shops-to-tell.csv"
  expect tab.downloads()[0].body.starts_with("\u{feff}")
  expect tab.downloads()[0].body.utf8_lossy().lines() == [
    "Neighborhood,Name,Old days,New days",
    "Harbor,Bruno,Every Mon,No visits",
    "Hill,Abe,No visits,Every Tue",
    `Hill,Cleo,"Tue, wk 2",Every Tue`,
  ]
}

test "a shop leaves the list when it's deleted, or is back on its old days" {
  tab = open_with_changes()
  tab.click(card(3, ".shop-name"))
  tab.click("Delete")
  tab.click(card(2, ".shop-name"))
  tab.click(role(:radio, "Weekly"))
  tab.click("Save")
  expect to_tell(tab) == ["Hill Abe No visits Every Tue"]
}

test "marking them all as told empties the list, and Undo brings it back" {
  tab = open_with_changes()
  open_list(tab)
  tab.click("Mark all as told")
  expect to_tell(tab).is_empty()
  tab.click("Undo")
  expect to_tell(tab) == three_to_tell
}

test "the sample starts with nobody to tell" { expect to_tell(open_tab("/")).is_empty() }
