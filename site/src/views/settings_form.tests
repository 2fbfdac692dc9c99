import test_tabs { BrowserTab, css, role }
import ./fixture { card, figures, four_shops, open_empty, open_with }

with test_tabs

fn open_settings() -> BrowserTab {
  tab = open_with(four_shops())
  tab.click("Hours and prices")
  tab
}

test "shorter hours leave out the shop that no longer fits, until they're undone" {
  tab = open_settings()
  expect tab.value("Day starts") == "08:00" and tab.value("Day ends") == "10:00"
  tab.type("Day ends", "08:45")
  tab.click("Save")
  expect tab.texts(css("section.left-out li")) == ["Longer than a day, with the drive: Cleo"]
  expect tab.is_visible("of 6 h available")
  tab.click("Undo")
  expect tab.count(css("section.left-out")) == 0
}

test "a day that's taken off loses its visits to the others" {
  tab = open_settings()
  tab.click("Monday")
  tab.click("Save")
  expect tab.texts(card(2, ".when")) == ["Every Tue"]
  expect tab.count(css("section.left-out")) == 0
}

test "prices, drives, times and dates reach the figures and the calendar" {
  tab = open_settings()
  tab.type("Price of a unit", "2.05")
  tab.type("Currency sign", "€")
  tab.type("Day starts", "07:30")
  tab.type("Minutes a drive", "5")
  tab.type("A date in week 1", "2027-02-17")
  tab.click("Save")
  expect figures(tab)[..2] == ["€166.05", "2 h 55"]
  tab.click(role(:tab, "Calendar"))
  expect tab.texts(css(".day h2, .day p")) == ["Monday, week 3 Mar 1", "2 visits, 7:30 to 8:15"]
}

test "settings that make no sense aren't saved" {
  tab = open_settings()
  tab.type("Day ends", "08:00")
  tab.click("Save")
  expect tab.is_visible("The day must end after it starts.")
  tab.type("Day ends", "12:00")
  for price in ["", "0", "a lot"] {
    tab.type("Price of a unit", price)
    tab.click("Save")
    expect tab.count(css("dialog")) == 1
  }

  tab.type("Price of a unit", "3")
  tab.click("Monday")
  tab.click("Tuesday")
  tab.click("Save")
  expect tab.is_visible("Choose at least one working day.")
  tab.click("Cancel")
  expect tab.is_disabled("Undo")
}

test "a field that's left blank is asked for, and nothing is saved" {
  (field, reason) = each(
    ("Day starts", "Say when the day starts."),
    ("Day ends", "Say when the day ends."),
    ("Minutes a drive", "Say how long a drive takes."),
    ("Price of a unit", "Say what a unit sells for."),
    ("A date in week 1", "Choose a date in week 1."),
  )
  tab = open_empty([:monday, :tuesday])
  saved = tab.stored(:local, "territory")
  tab.click("Hours and prices")
  tab.type(field, "")
  tab.click("Save")
  expect tab.texts(css("dialog [role=alert]")) == [reason]
  expect tab.stored(:local, "territory") == saved
}
