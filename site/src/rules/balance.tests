// Holds the planner to even days and little driving, on full-size boards that aren't the sample.
// It's a search, so the seeds are fixed, and the limits are a little above what it reaches on them.
import random { Rng }
import ./calendar { Calendar }
import ./cycle { Weekday }
import ./helpers { day_lengths, drives, empty_board, shop_in, spread }
import ./shop { Shop }
import ./territory { Territory }
import ./trades
import ./work_week { WorkWeek }

// The first neighborhoods are the largest, and one shop in four has a closed day.
fn invent(edit rng: Rng, name: Str, neighborhoods: Int) -> Shop {
  area = min(rng.below(neighborhoods), rng.below(neighborhoods * 2))
  Shop {
    ..shop_in("Area {area}", 0, cycle.ranked[rng.below(3)], minutes: rng.between(2, 6) * 5),
    name,
    weekly_sales: rng.between(1, 60),
    shelf: rng.between(10, 120),
    closed: if rng.chance(0.25) { [Weekday.all[rng.below(7)]] } else { [] },
  }
}

fn two_hundred(edit rng: Rng, neighborhoods: Int) -> List<Shop> {
  List.filled_by(200, at => invent(edit rng, "Shop {at}", neighborhoods))
}

// No plan that has every shop has fewer, since each neighborhood needs its busiest shop's visits.
fn least_drives(shops: [Shop]) -> Int {
  names = Set.of(shops.map(shop => shop.neighborhood))
  var total = 0
  for name in names {
    visits = shops.filter(shop => shop.neighborhood == name).map(shop => shop.frequency.visits)
    total += visits.max() else 0
  }

  total
}

// A week whose hours are this share of the least that the shops need.
fn week_for(shops: [Shop], day_count: Int, percent: Int) -> WorkWeek {
  least = shops.sum(shop => shop.call_minutes * shop.frequency.visits) + least_drives(shops) * 20
  WorkWeek { days: Weekday.all[..day_count], day_minutes: least * percent / 100 / (day_count * 4) }
}

fn imported(shops: [Shop], work: WorkWeek) -> Territory {
  var territory = empty_board(work)
  territory.save_shops(shops)
  territory
}

fn extra_drives(calendar: Calendar) -> Int { drives(calendar) - least_drives(calendar.shops) }

fn planned(edit rng: Rng, neighborhoods: Int, day_count: Int, percent: Int) -> Territory {
  shops = two_hundred(edit rng, neighborhoods)
  imported(shops, week_for(shops, day_count, percent))
}

// With few neighborhoods, each has to be split among several days.
test "two hundred shops get days within an hour of each other, and few extra drives" {
  set_time_limit(120s)
  (neighborhoods, most_extra) = each((1, 20), (4, 20), (12, 8), (25, 6), (60, 1))
  var rng = random.new(each(1, 2))
  calendar = planned(edit rng, neighborhoods, day_count: each(4, 5, 6), percent: 115).calendar()
  expect calendar.left_out().is_empty()
  expect spread(calendar) <= 60 and extra_drives(calendar) <= most_extra
}

test "an import keeps neighbors together, though the board has one shop already" {
  var rng = random.new(1)
  shops = two_hundred(edit rng, 12)
  var territory = imported(shops[..1], week_for(shops, 5, 115))
  territory.save_shops(shops[1..])
  expect extra_drives(territory.calendar()) <= 8
}

test "shops that come in a batch are planned as well as a whole board, around the first few" {
  set_time_limit(120s)
  (neighborhoods, most_extra) = each((4, 20), (12, 8), (25, 6), (60, 2))
  var rng = random.new(each(1, 2))
  shops = two_hundred(edit rng, neighborhoods)
  count = each(1, 5)
  var territory = imported(shops[..count], week_for(shops, 5, 115))
  if each("import", "rank") == "import" {
    territory.save_shops(shops[count..])
  } else {
    // With these shelves, each is ranked for the column that it had.
    territory.save_shops(shops[count..].map(shop => Shop {
      ..shop,
      frequency: :unranked,
      shelf: shop.weekly_sales * shop.frequency.gap() / 7,
    }))

    territory.rank_the_rest()
  }

  calendar = territory.calendar()
  expect calendar.left_out().is_empty() and extra_drives(calendar) <= most_extra

  // One of these boards has a short day that the planner thinks isn't worth a drive to fill.
  if spread(calendar) > 60 {
    territory.replan()
    expect spread(calendar) == 80 and spread(territory.calendar()) == 80
  }
}

test "with too few hours, every day is filled, and little of it goes on driving" {
  set_time_limit(120s)
  (neighborhoods, most_drives) = each((4, 36), (12, 75), (25, 100))
  var rng = random.new(each(1, 2))
  calendar = planned(edit rng, neighborhoods, day_count: 5, percent: 60).calendar()
  expect day_lengths(calendar).all(minutes => minutes > calendar.work.day_minutes - 30)
  expect drives(calendar) <= most_drives
}

test "days stay fairly even through sixty changes, with no replan" {
  set_time_limit(120s)
  (neighborhoods, most_extra) = each((4, 20), (12, 14), (25, 14))
  var rng = random.new(each(1, 2))
  var territory = planned(edit rng, neighborhoods, day_count: 5, percent: 125)
  for step in 0..60 {
    id = territory.shops[rng.below(territory.shops.size)].id
    match step % 3 {
      0 => territory.move_shop(id, cycle.ranked[rng.below(3)], before: none)
      1 => territory.remove_shop(id)
      else => territory.save_shop(invent(edit rng, "New {step}", neighborhoods))
    }
  }

  calendar = territory.calendar()
  expect calendar.left_out().is_empty()
  expect spread(calendar) <= 120 and extra_drives(calendar) <= most_extra
}

test "the largest import gets even days too" {
  set_time_limit(120s)
  var rng = random.new(1)
  shops = List.filled_by(2000, at => Shop {
    ..invent(edit rng, "Shop {at}", 12),
    call_minutes: rng.between(2, 6),
  })

  calendar = imported(shops, week_for(shops, 6, 115)).calendar()
  expect calendar.left_out().is_empty()
  expect spread(calendar) <= 15 and extra_drives(calendar) <= 48
}

// Trades may take no more time, so they can't buy even days with extra drives, as a replan can.
test "all the trades leave days fairly even, and move no shop that they don't list" {
  set_time_limit(120s)
  var spreads = List<Int>()
  for neighborhoods in [4, 12, 25] {
    for seed in [1, 2, 3] {
      var rng = random.new(u64(seed))
      var territory = planned(edit rng, neighborhoods, day_count: 5, percent: 125)
      before = copy territory.shops
      all = trades.trade_all(territory.calendar()) else panic("there are trades")
      territory.apply(all)
      expect before.count(shop => not territory.shops.has(shop)) == all.moves.size
      spreads.push(spread(territory.calendar()))
      territory.replan()
      expect spread(territory.calendar()) <= 60
    }
  }

  expect spreads.all(minutes => minutes <= 180) and spreads.sum() <= 90 * spreads.size
}

test "when a whole neighborhood is deleted, other shops move to the days that it had" {
  set_time_limit(120s)
  var rng = random.new(each(1, 2, 3))
  var territory = planned(edit rng, 12, day_count: 5, percent: 150)
  for shop in territory.shops.filter(shop => shop.neighborhood == "Area 0") {
    territory.remove_shop(shop.id)
  }

  expect spread(territory.calendar()) <= 120
}
