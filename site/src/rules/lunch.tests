// What a new lunch does to the shops' days.
import random
import ./calendar { Calendar }
import ./cycle { Day }
import ./helpers {
  ShopSketch, WeekSketch, board, day_lengths, dollars_lost, empty_board, first_days, import_rows,
  is_booked, mondays_and_tuesdays, sample_board, set_work, shop_in, shops_from, work_from,
}
import ./shop { CallMinutes, Shop }
import ./territory { Territory }
import ./work_week { LunchMinutes, WorkWeek }

const three_days = WorkWeek { days: [:monday, :tuesday, :wednesday], day_minutes: 120 }

fn booked(id: Int, minutes: CallMinutes, first: Day) -> Shop {
  Shop { ..shop_in("Harbor", id, :weekly, minutes: minutes), first_day: first }
}

fn set_lunch(edit territory: Territory, lunch: LunchMinutes) {
  set_work(edit territory, WorkWeek { ..territory.settings.work, lunch })
}

test "a lopsided route that has just time for lunch isn't reshuffled" {
  var territory = board([booked(1, 35, 0), booked(2, 35, 0)], three_days)
  set_lunch(edit territory, 30)
  expect first_days(territory) == [some(0), some(0)]
}

test "hours that grow by just the lunch move nobody, and any others are a replan" {
  (day_minutes, days) = each((150, 1), (151, 2))
  var territory = board([booked(1, 50, 0), booked(2, 50, 0)], three_days)
  set_work(edit territory, WorkWeek { ..three_days, day_minutes, lunch: 30 })
  expect Set.of(first_days(territory)).size == days
}

test "a day that would run over gives up one shop, and the others keep theirs" {
  anna = Shop { ..booked(1, 35, 0), pinned_to: 0 }
  var territory = board([anna, booked(2, 36, 0), booked(3, 20, 1), booked(4, 20, 1)], three_days)
  set_lunch(edit territory, 30)
  expect first_days(territory) == [some(0), some(2), some(1), some(1)]
}

test "a shop on another day moves if that's the way to keep everyone on the calendar" {
  shops = [
    Shop { ..booked(1, 40, 0), closed: [:wednesday] },
    Shop { ..booked(2, 40, 0), closed: [:tuesday, :wednesday] },
    booked(3, 40, 1),
  ]
  var territory = board(shops, three_days)
  set_lunch(edit territory, 30)
  expect first_days(territory) == [some(1), some(0), some(2)]
}

test "with no room, the shop that saves the least is left out, until lunch is taken off" {
  shops = [Shop { ..booked(1, 40, 0), weekly_sales: 1 }, booked(2, 40, 0)]
  var territory = board(shops, WorkWeek { ..three_days, days: [:monday] })
  set_lunch(edit territory, 30)
  expect territory.calendar().left_out().map(shop => shop.id) == [1]
  set_lunch(edit territory, 0)
  expect territory.shops == shops
}

test "a lunch takes no shop from a day that could still hold it, and moves none if all end in time" (
  sketches: List<ShopSketch>,
  week: WeekSketch,
  lunch: u8,
) {
  var territory = board(shops_from(sketches), work_from(week))
  before = copy territory
  day_minutes = before.settings.work.day_minutes
  minutes = Int(lunch) % min(day_minutes, 121)
  set_lunch(edit territory, minutes)
  expect day_lengths(territory.calendar()).all(length => length + minutes <= day_minutes)

  still_works = day_lengths(before.calendar()).all(length => length + minutes <= day_minutes)
  for at, was in before.shops {
    first = was.first_day else continue
    if territory.shops[at] == was { continue }
    others = territory.shops.filter(shop => shop.id != was.id and is_booked(shop))
    expect not still_works and not Calendar(others, territory.settings.work).has_room(was, first)
  }
}

test "a shop that lunch has no room for takes the place of one that saves less, unless that's pinned" {
  var territory = empty_board(mondays_and_tuesdays)
  import_rows(edit territory, [
    "Ace,Town,2000,2000,250,Tue,weekly", "Big,Town,1000,1000,200,,weekly",
    "Tiny,Town,1,1,400,Mon,weekly",
  ])
  territory.mark_all_as_told()
  is_pinned = each(false, true)
  if is_pinned { territory.pin_shop(3, 1) }
  set_work(edit territory, WorkWeek { ..mondays_and_tuesdays, lunch: 30 })
  to_tell = territory.shops_to_tell().map(it => it.shop.name)
  if is_pinned {
    expect first_days(territory) == [some(0), none, some(1)] and to_tell == ["Big"]
    expect dollars_lost(territory) == 24_000
  } else {
    expect first_days(territory) == [some(0), some(1), none] and to_tell == ["Big", "Tiny"]
    expect dollars_lost(territory) == 24
  }
}

test "long lunches cost the sample no more than they have to" {
  set_time_limit(120s)
  (lunch, most_lost) = each((61, 9144), (75, 9827), (120, 16_740))
  var territory = sample_board()
  set_work(edit territory, WorkWeek { lunch })
  expect dollars_lost(territory) <= most_lost
}

// The units that a shop's visits sell in a cycle.
fn saving_of(shop: Shop) -> Int {
  min(shop.weekly_sales * 4, shop.shelf * shop.frequency.visits)
}

fn fits_in_place_of(shop: Shop, other: Shop, territory: Territory) -> Bool {
  work = territory.settings.work
  rest = Calendar(territory.shops.filter(it => is_booked(it) and it.id != other.id), work)
  work.cycle_days().any(day => rest.has_room(shop, day))
}

test "no shop that a lunch leaves out would fit in place of an unpinned one that saves less" (
  seed: u64,
) {
  set_time_limit(120s)
  var rng = random.new(seed)
  var territory = board(
    List.filled_by(rng.between(2, 40), id => Shop {
      ..shop_in("Area {rng.below(3)}", id, cycle.ranked[rng.below(3)], minutes: rng.between(5, 70)),
      weekly_sales: rng.below(60),
      shelf: rng.below(80),
      closed: if rng.chance(0.4) { [three_days.days[rng.below(3)]] } else { [] },
    }),
    WorkWeek { ..three_days, day_minutes: 210 },
  )
  for shop in copy territory.shops {
    if rng.chance(0.1) { territory.pin_shop(shop.id, shop.first_day else continue) }
  }

  for _ in 0..3 {
    had_days = territory.shops.filter(is_booked).map(shop => shop.id)
    set_lunch(edit territory, rng.below(121)) catch _ { continue }

    // One that was left out already has no claim on the day of a shop that was booked.
    for shop in territory.calendar().left_out() {
      for other in territory.shops {
        if other.first_day is none or other.is_pinned() { continue }
        if had_days.has(other.id) and not had_days.has(shop.id) { continue }
        expect saving_of(other) >= saving_of(shop) or not fits_in_place_of(shop, other, territory)
      }
    }
  }
}
