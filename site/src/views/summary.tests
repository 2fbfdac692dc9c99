import test_tabs { css }
import ./fixture { card, four_shops, open_with }

with test_tabs

test "the summary adds up losses, hours and visits" {
  tab = open_with(four_shops())
  expect tab.texts(css(".summary dd")) == [
    "$405",
    "of $1,080 in four weeks",
    "4 h 10",
    "of 16 h available",
    "1 h",
    "the shortest is 0 min",
    "3 of 4",
    "7 visits in all",
  ]
  expect tab.count(css("section.left-out")) == 0
}

test "shops that didn't fit are named, with the reason, and lose all their sales" {
  var territory = four_shops()
  territory.settings.work.day_minutes = 45
  territory.settings.work.days = [:monday]
  territory.shops[3] = Shop { ..territory.shops[3], frequency: :monthly, call_minutes: 26 }
  tab = open_with(territory)
  expect tab.texts(css("section.left-out li")) == [
    "Closed on every working day: Cleo",
    "Longer than a day, with the drive: Dara",
    "No day has room: Bruno",
  ]
  expect tab.is_visible("3 shops didn't fit")
  expect tab.texts(card(2, ".when")) == ["Doesn't fit"] and tab.texts(card(2, ".loss")) == ["−$200"]
  expect tab.count(card(2, ".stock")) == 0 and tab.attribute(card(2, ".bare"), "width") == "28"
  expect tab.texts(css(".summary .loss")) == ["$680"]
  tab.click("Try to fit them in")
  expect tab.has_text(css(".toast"), "No room was found") and tab.is_disabled("Undo")
}

test "lunch isn't among the hours available, and may be why a shop doesn't fit" {
  var territory = four_shops()
  territory.settings.lunch_by = 8 * 60 + 30
  territory.settings.work.lunch = 30
  territory.shops[2].call_minutes = 71
  tab = open_with(territory)
  expect tab.is_visible("of 12 h available")
  expect tab.texts(css("section.left-out li"))
    == ["Longer than a day, with the drive and lunch: Cleo"]
}
