import ./helpers {
  ShopSketch, WeekSketch, day_lengths, drives, mondays_only, shop_in, shops_from, spread, work_from,
}
import ./sample

fn left_out_ids(calendar: Calendar) -> List<Int> { calendar.left_out().map(shop => shop.id) }

test "the sample's days are within an hour of each other, with little driving" {
  calendar = replan(sample.shops(), WorkWeek {})
  expect calendar.left_out().is_empty()
  expect spread(calendar) <= 60

  // Each of the 12 neighborhoods has a weekly shop, so no plan has fewer than 48 drives.
  expect drives(calendar) <= 56
}

test "a few neighbors share a day, and another neighborhood gets its own" {
  shops = List.filled_by(8, id => shop_in(if id % 2 == 0 { "Harbor" } else { "Hill" }, id, :weekly))
  calendar = replan(shops, WorkWeek {})
  expect drives(calendar) == 8
  expect day_lengths(calendar).max() == 80
}

test "monthly shops are shared out among the weeks" {
  shops = List.filled_by(12, id => shop_in("Harbor", id, :monthly, minutes: 60))
  expect day_lengths(replan(shops, mondays_only(300))) == [200, 200, 200, 200]
}

test "when time is short, the shop that's left out is the one that sells least" {
  shops = [
    Shop { ..shop_in("Harbor", 0, :weekly), weekly_sales: 2, first_day: 0 },
    Shop { ..shop_in("Harbor", 1, :weekly), first_day: 0 },
    shop_in("Harbor", 2, :weekly),
  ]
  expect left_out_ids(replan(shops, mondays_only(50))) == [0]
  expect left_out_ids(repair(shops, mondays_only(50))) == [2]
}

test "a repair moves a shop to make room for one that's closed on the other day" {
  shops = [
    Shop { ..shop_in("Harbor", 0, :weekly, minutes: 40), first_day: 0 },
    Shop { ..shop_in("Harbor", 1, :weekly, minutes: 40), closed: [:tuesday] },
  ]
  calendar = repair(shops, WorkWeek { days: [:monday, :tuesday], day_minutes: 60 })
  expect calendar.first_days == [some(1), some(0)]
}

test "a shop that was moved on the way to making room goes back if its day still holds it" {
  shops = [
    Shop { ..shop_in("Harbor", 0, :weekly, minutes: 5), first_day: 0 },
    Shop { ..shop_in("Harbor", 1, :weekly, minutes: 30), first_day: 0 },
    Shop { ..shop_in("Harbor", 2, :weekly, minutes: 30), closed: [:tuesday] },
  ]
  calendar = make_room_for_left_out(shops, WorkWeek { days: [:monday, :tuesday], day_minutes: 60 })
  expect calendar.first_days == [some(0), some(1), some(0)]
}

test "a repair leaves the others on their days when one shop joins" {
  planned = replan(sample.shops(), WorkWeek {})
  repaired = repair(planned.shops + [shop_in("Harbor", 999, :monthly)], WorkWeek {})
  expect repaired.first_days[..200] == planned.first_days
  expect repaired.first_days[200] is not none
}

test "a repair evens out a day that has become much too long" {
  shops =
    List.filled_by(20, id => Shop { ..shop_in("Harbor", id, :weekly, minutes: 20), first_day: 0 })
  expect spread(repair(shops, WorkWeek { days: [:monday, :tuesday] })) <= 80
}

test "the calendar takes just the days that the planner proposes" (
  sketches: List<ShopSketch>,
  week: WeekSketch,
) {
  (shops, work) = (shops_from(sketches), work_from(week))
  for calendar in [repair(shops, work), replan(shops, work)] {
    expect calendar.first_days == calendar.shops.map(shop => shop.first_day)

    // Nothing else about a shop changes, not even its column.
    expect calendar.shops.map(shop => Shop { ..shop, first_day: none })
      == shops.map(shop => Shop { ..shop, first_day: none })
  }
}

test "a repair drops no shop, and a new plan loses no more sales" (
  sketches: List<ShopSketch>,
  week: WeekSketch,
) {
  before = Calendar(shops_from(sketches), work_from(week))
  shops = Workload.of(before).proposal(before.shops)
  expect left_out_ids(repair(shops, before.work)).all(id => left_out_ids(before).has(id))
  expect replan(shops, before.work).lost_units() <= before.lost_units()
}

test "a new plan only moves a shop if it loses less, fits more or has better days" (
  sketches: List<ShopSketch>,
  week: WeekSketch,
) {
  first = repair(shops_from(sketches), work_from(week))
  before = each(first, replan(first.shops, first.work))
  after = replan(before.shops, before.work)
  expect after.first_days == before.first_days
    or after.lost_units() < before.lost_units()
    or after.left_out().size < before.left_out().size
    or Workload.of(after).cost() < Workload.of(before).cost()
}

test "ranking the sample one shop at a time gives even days too" {
  ranked = sample.shops()
  var shops = ranked.map(shop => Shop { ..shop, frequency: :unranked })
  for at, shop in ranked {
    shops[at].frequency = shop.frequency
    shops = repair(shops, WorkWeek {}).shops
  }

  calendar = Calendar(shops, WorkWeek {})
  expect calendar.left_out().is_empty() and spread(calendar) <= 60 and drives(calendar) <= 72
}

test "a day that's far too short is spent in one neighborhood, and not on the road" {
  shops = List.filled_by(400, id => shop_in("Area {id % 37}", id, :weekly))
  calendar = replan(shops, WorkWeek { days: [:monday, :tuesday], day_minutes: 120 })
  expect day_lengths(calendar) == List.filled(8, 110) and drives(calendar) == 8
}
