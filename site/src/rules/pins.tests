import time
import ./cycle { Frequency, Weekday }
import ./helpers { shop_in }
import ./territory { SavedTerritory, Settings, Territory }
import ./trades

// A day holds a drive and two calls of 20 minutes.
const hour = WorkWeek { days: [:monday, :tuesday], day_minutes: 60 }

fn booked(id: Int, name: Name, first: Day, frequency: Frequency = :weekly) -> Shop {
  Shop { ..shop_in("Harbor", id, frequency, minutes: 20), name, shelf: 40, first_day: first }
}

fn pinned(shop: Shop) -> Shop { Shop { ..shop, pinned_to: shop.first_day } }

fn saved(shops: [Shop], work: WorkWeek = hour) -> SavedTerritory {
  week_one = time.Date.parse("2027-03-01") else panic("that's a date")
  SavedTerritory { shops, settings: Settings { work, week_one }, next_id: shops.size + 1 }
}

fn board(shops: [Shop], work: WorkWeek = hour) -> Territory {
  Territory.open(saved(shops, work: work)) else panic("it isn't damaged")
}

fn first_days(territory: Territory) -> List<Day?> {
  territory.shops.sorted_by(shop => shop.id).map(shop => shop.first_day)
}

test "hours that the pinned shops alone don't fit are refused, naming a day and its pinned shops" {
  before = board([
    pinned(booked(1, "Bo", 0)),
    pinned(booked(2, "Anna", 7, frequency: :fortnightly)),
    booked(3, "Cy", 0, frequency: :monthly),
    pinned(booked(4, "Dee", 1)),
  ])
  runs_over = "Monday, week 2 would run over with just its pinned shops: Anna, Bo."
  (work, reason) = each(
    (WorkWeek { ..hour, day_minutes: 59 }, runs_over),
    (WorkWeek { ..hour, drive_minutes: 21 }, runs_over),
    (
      WorkWeek { ..hour, days: [:tuesday] },
      "Monday can't be a day off, since it has pinned shops: Anna, Bo.",
    ),
  )
  var territory = copy before
  territory.set_settings(Settings { ..before.settings, work }) catch refusal {
    expect refusal.reason == reason and territory == before
    return
  }

  panic("it wasn't refused")
}

test "shorter days are replanned around a pin, though its card is last and it saves the least" {
  anna = Shop { ..pinned(booked(3, "Anna", 0)), weekly_sales: 0 }
  var territory = board([booked(1, "Bo", 0), booked(2, "Cy", 1), anna])
  territory.set_settings(Settings {
    ..territory.settings,
    work: WorkWeek { ..hour, day_minutes: 40 },
  })

  expect first_days(territory) == [none, some(1), some(0)]
}

test "a pinned shop isn't moved or demoted to make room for one that didn't fit" {
  anna = Shop { ..booked(1, "Anna", 0), call_minutes: 40 }
  bo = Shop { ..anna, id: 2, frequency: :monthly, shelf: 99, closed: [:tuesday], first_day: none }
  var free = board([anna, bo]), held = board([pinned(anna), bo])
  expect not trades.suggest(free.calendar()).is_empty()
  expect trades.suggest(held.calendar()).is_empty() and trades.trade_all(held.calendar()) is none

  free.fit_in_the_rest()
  held.fit_in_the_rest()
  held.replan()
  expect first_days(free)[0] == 1 and first_days(held) == [some(0), none]
}

test "a new column unpins a shop, and a new place in its column doesn't" {
  var territory = board([pinned(booked(1, "Anna", 1)), booked(2, "Bo", 0)])
  territory.move_shop(1, :weekly, before: none)
  expect territory.shops[1].pinned_to == 1
  territory.move_shop(1, each(Frequency.monthly, Frequency.unranked), before: none)
  expect territory.shops[1].pinned_to is none
}

test "a saved board whose pins can't be kept is damaged" {
  anna = pinned(booked(3, "Anna", 0))
  shops: List<Shop> = each(
    [Shop { ..anna, first_day: 1 }],
    [Shop { ..anna, closed: [:monday] }],
    [Shop { ..anna, frequency: :unranked }],
    [booked(1, "Bo", 0), booked(2, "Cy", 0), anna],
  )
  expect Territory.open(SavedTerritory { ..saved(shops), next_id: 4 }) is none
}
