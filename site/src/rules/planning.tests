import random
import ./helpers { ShopSketch, WeekSketch, mondays_only, shop_in, shops_from, work_from }

test "a repair that would drop a shop is turned down" {
  shops = [
    Shop { ..shop_in("Harbor", 0, :weekly), weekly_sales: 1, first_day: 0 },
    shop_in("Harbor", 1, :weekly),
  ]

  // A replan gives the only day to the shop that sells more.
  found = plan_by(shops, mondays_only(35), planner.replan)
  expect found.first_days == [none, some(0)]
  expect checked_repair(found, shops).first_days == [some(0), none]
}

test "a shop that now closes on its day is no reason to turn a repair down" {
  shops = [
    Shop { ..shop_in("Harbor", 0, :weekly), closed: [:monday, :tuesday], first_day: 0 },
    Shop { ..shop_in("Harbor", 1, :weekly), first_day: 0 },
    Shop { ..shop_in("Harbor", 2, :weekly), closed: [:tuesday] },
  ]
  work = WorkWeek { days: [:monday, :tuesday], day_minutes: 35 }
  expect after_change(shops, work).map(shop => shop.first_day) == [none, some(1), some(0)]
}

test "each card gets the day that the planner chose for its shop, wherever the card is" (
  sketches: List<ShopSketch>,
  week: WeekSketch,
  seed: u8,
) {
  work = work_from(week)
  shops = Calendar(shops_from(sketches), work).planned_shops()
  var cards = copy shops, rng = random.new(seed)
  rng.shuffle(edit cards)
  expect after_change(cards, work).sorted_by(shop => shop.id) == planner.repair(shops, work).shops
  expect afresh(cards, work).sorted_by(shop => shop.id) == planner.replan(shops, work).shops
}
