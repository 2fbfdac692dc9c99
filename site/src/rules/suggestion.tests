import ./helpers { mondays_only, shop_in }
import ./work_week { WorkWeek }

fn judge(before: [Shop], after: [Shop]) -> Kind? {
  Suggestion.checked(Calendar(before, mondays_only(50)), Calendar(after, mondays_only(50)))?.kind
}

test "a change that's no better, or that moves a locked shop, is turned down" {
  (monthly, weekly) = (shop_in("Harbor", 0, :monthly), shop_in("Harbor", 0, :weekly))
  expect judge([monthly], [weekly]) == :spare_time
  expect judge([weekly], [monthly]) is none
  expect judge([weekly], [weekly]) is none
  expect judge([Shop { ..monthly, is_locked: true }], [weekly]) is none
}

test "a promotion that pushes another shop off the calendar is turned down, however much it saves" {
  big = Shop { ..shop_in("Harbor", 0, :monthly, minutes: 30), weekly_sales: 900, shelf: 900 }
  small = shop_in("Harbor", 1, :monthly)
  expect judge([big, small], [Shop { ..big, frequency: :weekly }, small]) is none
}

test "a saving that comes from other hours or other figures is turned down" {
  (monthly, weekly) = (shop_in("Harbor", 0, :monthly), shop_in("Harbor", 0, :weekly))
  before = Calendar([monthly], mondays_only(50))
  expect Suggestion.checked(before, Calendar([weekly], mondays_only(51))) is none
  expect Suggestion.checked(before, Calendar([weekly], WorkWeek { day_minutes: 50 })) is none
  expect judge([monthly], [Shop { ..monthly, weekly_sales: 1 }]) is none
  expect judge([monthly], [Shop { ..monthly, shelf: 40 }]) is none
  expect judge([monthly], [Shop { ..monthly, call_minutes: 5 }]) is none
  expect judge([Shop { ..monthly, closed: [:monday] }], [monthly]) is none
  expect judge([monthly, shop_in("Hill", 1, :unranked)], [monthly]) is none
}

test "a change that ranks a shop, or moves one that still gets no visits, is turned down" {
  (monthly, weekly) = (shop_in("Harbor", 0, :monthly), shop_in("Harbor", 0, :weekly))
  expect judge([shop_in("Harbor", 0, :unranked)], [weekly]) is none

  too_long = shop_in("Hill", 1, :weekly, minutes: 60)
  expect judge([monthly, too_long], [weekly, too_long]) == :spare_time
  expect judge([monthly, too_long], [weekly, Shop { ..too_long, frequency: :monthly }]) is none
  expect judge([monthly, too_long], [weekly, Shop { ..too_long, frequency: :unranked }]) is none
}

test "a change that gives another day to a shop that it doesn't list is turned down" {
  (monthly, weekly) = (shop_in("Harbor", 0, :monthly), shop_in("Harbor", 0, :weekly))
  other = Shop { ..shop_in("Harbor", 1, :monthly), first_day: 7 }
  expect judge([monthly, other], [weekly, other]) == :spare_time
  expect judge([monthly, other], [weekly, Shop { ..other, first_day: 14 }]) is none
}
