import test_tabs { BrowserTab, css, open_tab, role }
import ../rules/saved_territory { SavedTerritory }
import ../rules/territory { Territory }
import ./fixture {
  an_hour_on, choose_backup, columns, download_backup, four_shops, open_with, verdict,
}

with test_tabs

// The cards in order, the figures, the shops that didn't fit, the run sheets and the settings.
fn everything(tab: BrowserTab) -> List<Text> {
  var shown = tab.texts(css(".banner, .summary dd, section.left-out li, .shop-card"))
  tab.click(role(:tab, "Calendar"))
  tab.set_printing(true)
  sheets = tab.texts(css(".sheets .run-sheet"))
  expect sheets.size == 20
  tab.set_printing(false)
  tab.click(role(:tab, "Board"))
  tab.click("Hours and prices")
  for field in [
    "Day starts", "Day ends", "Minutes a drive", "Price of a unit", "A date in week 1",
  ] {
    shown.push(tab.value(field))
  }

  tab.click("Cancel")
  shown + sheets
}

test "a backup gives another browser the same board, until it's undone" {
  set_time_limit(180s)
  first = open_tab("/")
  first.click("Hours and prices")
  first.type("Day ends", "14:00")
  first.type("Price of a unit", "2.50")
  first.click("Save")
  first.click("See all trades")
  first.click("Apply them all")
  first.click("Biggest losses first")
  file = download_backup(first)
  expect file.name == "shop-rounds-backup-2027-03-01.json"

  second = open_tab("/", browser: "laptop")
  (ours, plain) = (everything(first), everything(second))
  expect ours != plain
  choose_backup(second, file.body)
  expect verdict(second)[0] == "Replace 200 shops with 200 from the backup?"
  second.click("Restore")
  expect everything(second) == ours
  if each("reload", "undo") == "reload" {
    second.reload()
    expect everything(second) == ours
  } else {
    second.click("Undo")
    expect everything(second) == plain and second.is_disabled("Undo")
  }
}

test "an empty board can be restored to, and isn't until the question is answered" {
  board = Territory.open(four_shops()) else panic("it isn't damaged")
  first = open_with(board.saved())
  file = download_backup(first)
  saved = first.stored(:local, "territory")
  tab = open_with(SavedTerritory { settings: an_hour_on([:friday]) })
  choose_backup(tab, file.body)
  expect verdict(tab)[0] == "Replace 0 shops with 4 from the backup?"
  tab.click("Cancel")
  expect tab.is_visible("Which shops are on the route?") and tab.is_disabled("Undo")

  choose_backup(tab, file.body)
  tab.click("Restore")
  expect tab.is_visible("Restored 4 shops.")
  expect columns(tab) == ["Dara", "Bruno", "Alba", "Cleo"]
  expect tab.stored(:local, "territory") == saved
}

test "a file that isn't a sound backup is refused with the reason, and nothing changes" {
  tab = open_with(four_shops())
  saved = tab.stored(:local, "territory")
  whole = download_backup(tab).body
  tab.click("More")
  tab.click("Download shops as CSV")
  (body, reason): (List<u8>, Str) = each(
    (tab.downloads()[1].body, "That file isn't a Shop Rounds backup."),
    (whole[..whole.size / 2], "That backup is damaged, or has been edited."),
    (
      whole.replace(`"closed":["monday"]`, `"closed":["tuesday"]`),
      "That backup breaks a rule of the calendar. Cleo is booked on a Tuesday, when it's closed.",
    ),
    ([0x50, 0x4b, 0xff, 0xfe], "That file can't be read as text, so it isn't a backup."),
  )

  // A good file that was chosen first mustn't be restored in its place.
  choose_backup(tab, whole)
  expect not tab.is_disabled("Restore")
  tab.add_file("other", "text/plain", body)
  tab.drop_files(css(".drop-zone"), ["other"])
  expect verdict(tab)[0] == reason and tab.is_disabled("Restore")
  tab.click("Cancel")
  expect tab.stored(:local, "territory") == saved and tab.is_disabled("Undo")
}
