import random { Rng }
import ./helpers {
  ShopSketch, WeekSketch, import_rows, left_out_names, mondays_only, numbered, sample_board,
  set_work, shop_in, shops_from, spread, work_from,
}
import ./cycle { Frequency }
import ./planner
import ./sample
import ./shop { Shop }
import ./work_week { WorkWeek }

// It needs weekly visits, and loses 20 units with fortnightly ones.
fn hungry(id: Int) -> Shop { shop_in("Harbor", id, :fortnightly) }

// Fortnightly visits would do.
fn overserved(id: Int) -> Shop { Shop { ..shop_in("Harbor", id, :weekly), shelf: 20 } }

fn summary(found: Suggestion) -> Text {
  moves = found.moves.map(move => "{move.shop.id} {move.to.name}").join(", ")
  "{found.kind.name}: {moves}; {found.saved_units} units, {found.extra_minutes} min"
}

fn suggestions(shops: [Shop], work: WorkWeek) -> List<Text> {
  suggest(Calendar(shops, work)).map(summary)
}

test "a demotion pays for a promotion, on days that are full" {
  shops = [hungry(0), overserved(1), Shop { ..hungry(2), shelf: 20 }]
  expect suggestions(shops, mondays_only(50)) == ["trade: 0 weekly, 1 fortnightly; 20 units, 0 min"]
}

test "a demotion that loses sales is only suggested if the promotion saves more" {
  rest = [hungry(0), Shop { ..hungry(2), is_locked: true, first_day: 7 }]
  expect suggestions(rest + [Shop { ..overserved(1), shelf: 11 }], mondays_only(50))
    == ["trade: 0 weekly, 1 fortnightly; 2 units, 0 min"]
  expect suggestions(rest + [Shop { ..overserved(1), shelf: 10 }], mondays_only(50)).is_empty()
}

test "with nobody to demote, a promotion uses spare time, and counts the extra drives" {
  expect suggestions([hungry(0)], mondays_only(50)) == ["spare_time: 0 weekly; 20 units, 70 min"]
}

test "with nobody to promote, a needless visit is dropped" {
  expect suggestions([overserved(0)], mondays_only(50))
    == ["time_saver: 0 fortnightly; 0 units, -70 min"]
}

test "locked and unranked shops are left alone" {
  shops = [
    Shop { ..hungry(0), is_locked: true },
    Shop { ..overserved(1), is_locked: true },
    shop_in("Harbor", 2, :unranked),
  ]
  expect suggestions(shops, WorkWeek {}).is_empty()
  expect suggestions([], WorkWeek {}).is_empty()
}

test "a shop that was left out is offered the column that it would fit in" {
  shops = [Shop { ..hungry(0), is_locked: true }, shop_in("Harbor", 1, :weekly)]
  expect suggestions(shops, mondays_only(35)) == ["spare_time: 1 fortnightly; 20 units, 70 min"]
}

test "a promotion that fits is suggested, however many better ones don't" {
  too_long = List.filled_by(8, id => Shop {
    ..shop_in("Harbor", id, :monthly, minutes: 60),
    weekly_sales: 900,
    shelf: 900,
  })

  expect suggestions(too_long + [hungry(8)], mondays_only(50))
    == ["spare_time: 8 weekly; 20 units, 70 min"]
}

test "a demotion that loses nothing is suggested, though a very long one loses just a unit" {
  long = Shop { ..shop_in("Harbor", 0, :weekly, minutes: 400), shelf: 39 }
  expect suggestions([long, overserved(1)], WorkWeek {}) == [
    "time_saver: 0 fortnightly; 0 units, -800 min",
    "time_saver: 1 fortnightly; 0 units, -30 min",
  ]
}

test "the sample's hours can be used much better" {
  calendar = planner.replan(sample.shops(), WorkWeek {})
  expect suggest(calendar).map(it => it.kind) == List.filled(6, :trade)
  all = trade_all(calendar) else panic("there are trades")
  expect all.kind == :trade and all.saved_units * 2 > calendar.lost_units()
  expect spread(all.after) <= 60
}

test "a suggestion's moves add up to its saving, and hold once saved" (
  sketches: List<ShopSketch>,
  week: WeekSketch,
) {
  calendar = planner.repair(shops_from(sketches), work_from(week))
  var found = suggest(calendar)
  if trade_all(calendar) is some(all) { found.push(all) }
  for it in found {
    expect it.moves.sum(move => move.lost_before - move.lost_after) == it.saved_units
    expect it.moves.all(move => move.to != :unranked and move.shop.frequency != :unranked)
    expect Calendar(it.after.shops, it.after.work).rounds == it.after.rounds
  }
}

// On these days, shops that were left out take up the time that the last few trades free.
test "all the sample's trades take no more time, though its days are short" {
  usual = planner.replan(sample.shops(), WorkWeek {}).shops
  calendar = planner.replan(usual, WorkWeek { day_minutes: each(210, 270) })
  all = trade_all(calendar) else panic("there are trades")
  expect all.after.minutes() <= calendar.minutes()
  expect all.saved_units * 3 > calendar.lost_units()
}

test "a trade that lets another shop in, and so overruns, gives way to one that doesn't" {
  on_mondays = [hungry(0), hungry(1), Shop { ..overserved(2), shelf: 19 }]
  on_tuesdays = [
    overserved(3),
    shop_in("Harbor", 4, :weekly, minutes: 30),
    Shop { ..hungry(5), weekly_sales: 0 },
  ]
  shops = on_mondays.map(shop => Shop { ..shop, closed: [:tuesday] })
    + on_tuesdays.map(shop => Shop { ..shop, closed: [:monday] })
  work = WorkWeek { days: [:monday, :tuesday], day_minutes: 45, drive_minutes: 0 }
  expect suggestions(shops, work) == [
    "trade: 1 weekly, 2 fortnightly; 18 units, 0 min",
    "spare_time: 0 weekly, 5 fortnightly, 3 fortnightly; 20 units, 30 min",
  ]
  expect trade_all(Calendar(shops, work)).map(summary) == suggestions(shops, work)[0]
}

test "all the trades take no more time, and are on offer whenever one trade is" (
  sketches: List<ShopSketch>,
  week: WeekSketch,
) {
  calendar = planner.repair(shops_from(sketches), work_from(week))
  match trade_all(calendar) {
    some(all) => { expect all.after.minutes() <= calendar.minutes() }
    none => { expect suggest(calendar).all(it => it.kind != :trade) }
  }
}

// Whether it would help to put this shop in that column, with every other shop where it is.
fn would_help(shop: Shop, to: Frequency, calendar: Calendar) -> Bool {
  if shop.is_locked or shop.frequency == :unranked { return false }
  if shop.lost_units(to) == shop.planned_loss() {
    return to.visits < shop.frequency.visits and calendar.left_out().is_empty()
  }

  booked = calendar.planned_shops().filter(it => it.id != shop.id and it.first_day is not none)
  others = Calendar(booked, calendar.work)
  shop.lost_units(to) < shop.planned_loss()
    and calendar.work.cycle_days().any(day => others.has_room(Shop { ..shop, frequency: to }, day))
}

test "suggestions only run out when no one shop's change of column would help" (seed: u64) {
  set_time_limit(120s)
  var rng = random.new(seed)
  shops = List.filled_by(rng.between(1, 30), id => Shop {
    ..shop_in("Area {rng.below(3)}", id, cycle.ranked[rng.below(3)], minutes: rng.between(5, 60)),
    weekly_sales: rng.below(60),
    shelf: rng.below(80),
  })

  var calendar = Calendar(shops, mondays_only(rng.between(30, 240)))
  while suggest(calendar).first() is some(best) { calendar = copy best.after }

  for shop in calendar.planned_shops() {
    expect cycle.ranked.all(to => not would_help(shop, to, calendar))
  }
}

test "big shops that don't fit hide none of the sample's trades" {
  set_time_limit(120s)
  var territory = sample_board()
  set_work(edit territory, WorkWeek { day_minutes: 7 * 60 })
  count = each(8, 40, 400)
  import_rows(edit territory, numbered("Big ", count, "Harbor,1000,1000,120,,weekly"))
  expect left_out_names(territory).count(name => name.starts_with("Big ")) == count

  calendar = territory.calendar()
  expect suggest(calendar).any(it => it.kind == :trade)
  all = trade_all(calendar) else panic("there are trades")
  expect all.saved_units * 6 >= 4000 and all.after.minutes() <= calendar.minutes()
}

// It sells far more than the others do, and is closed on their day. No demotions free time enough
// for another visit to it, whether it's too long for any day, left out, or booked.
fn beyond_help(edit rng: Rng, id: Int) -> Shop {
  Shop {
    ..shop_in(
      "Hill",
      id,
      :monthly,
      minutes: if rng.chance(0.2) { 480 } else { rng.between(100, 120) },
    ),
    weekly_sales: rng.between(5000, 9000),
    shelf: 5000,
    closed: [:monday],
  }
}

// A few such shops have spare time to be promoted into, and many have none.
test "however many shops no trade can help, the trades among the others are found" (seed: u64) {
  set_time_limit(120s)
  var rng = random.new(seed)
  pairs = rng.between(1, 8)
  var shops = List
    .filled_by(pairs * 2, id => if id < pairs { hungry(id) } else { overserved(id) })
    .map(shop => Shop { ..shop, first_day: 0 })

  // This fills the Mondays that the hungry shops are missing.
  filler = shop_in("Harbor", shops.size, :fortnightly, minutes: 240 - pairs * 15)
  shops.push(Shop { ..filler, is_locked: true, first_day: 7 })
  for edit shop in shops { shop.closed = [:tuesday, :wednesday] }

  for _ in 0..rng.below(each(12, 120)) { shops.push(beyond_help(edit rng, shops.size)) }

  calendar = Calendar(shops, WorkWeek { days: [:monday, :tuesday, :wednesday], day_minutes: 260 })
  expect suggest(calendar).any(it => it.kind == :trade)
  all = trade_all(calendar) else panic("there are trades")
  expect all.saved_units == 20 * pairs and all.extra_minutes == 0
}

test "the prices of time rule out no trade that a search would find" (seed: u64) {
  set_time_limit(120s)
  var rng = random.new(seed)
  shops = List.filled_by(rng.between(1, 30), id => Shop {
    ..shop_in("Area {rng.below(6)}", id, cycle.ranked[rng.below(3)], minutes: rng.between(1, 40)),
    weekly_sales: rng.below(60),
    shelf: rng.below(80),
  })

  work = WorkWeek { days: [:monday, :tuesday], day_minutes: rng.between(30, 200) }
  calendar = Calendar(shops, work)
  var load = Workload.of(calendar)
  (donors, budget) = (demotions_in(calendar), calendar.minutes())
  prices = TimePrices(load, donors)
  for promotion in promotions_in(calendar) {
    hopeful = promotion.within(prices, edit load, budget)
    quick = best_trade(edit load, hopeful, donors, budget)
    expect quick == best_trade(edit load, promotion, donors, budget)
  }
}
