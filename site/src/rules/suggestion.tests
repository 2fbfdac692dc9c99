import ./helpers { mondays_only, shop_in }

fn judge(before: [Shop], after: [Shop]) -> Kind? {
  Suggestion.checked(Calendar(before, mondays_only(50)), Calendar(after, mondays_only(50)))?.kind
}

test "a change that's no better, or that moves a locked shop, is turned down" {
  (monthly, weekly) = (shop_in("Harbor", 0, :monthly), shop_in("Harbor", 0, :weekly))
  expect judge([monthly], [weekly]) == :spare_time
  expect judge([weekly], [monthly]) is none
  expect judge([weekly], [weekly]) is none
  expect judge([Shop { ..monthly, is_locked: true }], [weekly]) is none
}

test "a promotion that pushes another shop off the calendar is turned down, however much it saves" {
  big = Shop { ..shop_in("Harbor", 0, :monthly, minutes: 30), weekly_sales: 900, shelf: 900 }
  small = shop_in("Harbor", 1, :monthly)
  expect judge([big, small], [Shop { ..big, frequency: :weekly }, small]) is none
}
