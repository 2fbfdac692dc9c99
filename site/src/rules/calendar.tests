import ./helpers {
  ShopSketch, WeekSketch, mondays_only, shop_in, shops_from, visit_days, work_from,
}

test "each column's visits follow from the proposed day" {
  shops = [
    Shop { ..shop_in("Harbor", 0, :weekly), first_day: 2 },
    Shop { ..shop_in("Harbor", 1, :fortnightly), first_day: 11 },
    Shop { ..shop_in("Harbor", 2, :monthly), first_day: 24 },
    Shop { ..shop_in("Harbor", 3, :unranked), first_day: 0 },
  ]
  calendar = Calendar(shops, WorkWeek {})
  expect visit_days(calendar, 0) == [2, 9, 16, 23]
  expect visit_days(calendar, 1) == [11, 25]
  expect visit_days(calendar, 2) == [24]
  expect visit_days(calendar, 3).is_empty() and calendar.left_out().is_empty()
}

test "a proposal for a closed day, a day off or too late a start is replaced" {
  shops = [
    Shop { ..shop_in("Harbor", 0, :weekly), closed: [:monday, :tuesday], first_day: 1 },
    Shop { ..shop_in("Harbor", 1, :monthly), first_day: 6 },
    Shop { ..shop_in("Harbor", 2, :fortnightly), first_day: 15 },
  ]
  calendar = Calendar(shops, WorkWeek {})
  expect visit_days(calendar, 0) == [2, 9, 16, 23]
  expect visit_days(calendar, 1) == [0]
  expect visit_days(calendar, 2) == [0, 14]
}

test "a day can be filled to the minute, and no further" {
  shops = [
    shop_in("Harbor", 0, :weekly), shop_in("Hill", 1, :weekly), shop_in("Harbor", 2, :weekly),
  ]
  full = Calendar(shops, mondays_only(85))
  expect full.rounds[0].minutes == 85 and full.left_out().is_empty()
  expect full.minutes() == 340 and full.lost_units() == 0

  short = Calendar(shops, mondays_only(84))
  expect short.left_out().map(shop => shop.id) == [2]
  expect short.lost_units() == 40
}

test "lunch comes out of the time that a day has for its route" {
  shops = [shop_in("Harbor", 0, :weekly), shop_in("Harbor", 1, :weekly)]
  full = Calendar(shops, WorkWeek { ..mondays_only(80), lunch: 30 })
  expect full.rounds[0].minutes == 50 and full.left_out().is_empty()

  short = Calendar(shops, WorkWeek { ..mondays_only(80), lunch: 31 })
  expect short.left_out().map(shop => shop.id) == [1]
}

test "a shop that would fit in only some weeks gets no visits at all" {
  shops = [shop_in("Harbor", 0, :monthly, minutes: 40), shop_in("Harbor", 1, :weekly)]
  calendar = Calendar(shops, mondays_only(60))
  expect visit_days(calendar, 1).is_empty()
  expect calendar.left_out().map(shop => shop.id) == [1]
}

test "days and the left-out list match a plain count" (
  sketches: List<ShopSketch>,
  week: WeekSketch,
) {
  (shops, work) = (shops_from(sketches), work_from(week))
  calendar = Calendar(shops, work)
  for round in calendar.rounds {
    drives = Set.of(round.stops.map(at => shops[at].neighborhood)).size
    calls = round.stops.sum(at => shops[at].call_minutes)
    expect round.minutes == calls + drives * work.drive_minutes
  }

  unvisited =
    shops.filter(shop => shop.frequency != :unranked and visit_days(calendar, shop.id).is_empty())
  expect calendar.left_out() == unvisited
}
