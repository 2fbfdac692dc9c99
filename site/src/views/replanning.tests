import test_tabs { css, open_tab, role }
import ./fixture { four_shops, left_out, open_with }

with test_tabs

test "a replan moves other shops to fit one in, and so does trying to" {
  var territory = four_shops()
  territory.settings.work.day_minutes = 60
  territory.shops[0].closed = [:tuesday]
  territory.shops[1].first_day = 1
  tab = open_with(territory)
  expect left_out(tab) == ["Cleo"]
  (button, report) = each(
    ("Replan", "Changed the days of 2 shops."),
    ("Try to fit them in", "Booked 1 shop and moved 1 other."),
  )
  tab.click(role(:tab, "Calendar"))
  tab.click(button)
  expect tab.count(css("section.left-out")) == 0
  expect tab.is_visible("{report} Every ranked shop fits.")
}

test "replanning moves nobody when it has found nothing better" {
  set_time_limit(120s)
  tab = open_tab("/")
  tab.click(role(:tab, "Calendar"))
  tab.click("Replan")
  expect tab.is_visible("The planner found nothing better.")
  expect tab.is_disabled("Undo")
}
