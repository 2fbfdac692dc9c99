import ./cycle { Frequency, Weekday }
import ./helpers { board, first_days, saved_board, set_work, shop_in }
import ./saved_territory { SavedTerritory }
import ./territory { Territory }
import ./trades

// A day holds a drive and two calls of 20 minutes.
const hour = WorkWeek { days: [:monday, :tuesday], day_minutes: 60 }

fn booked(id: Int, name: Name, first: Day, frequency: Frequency = :weekly) -> Shop {
  Shop { ..shop_in("Harbor", id, frequency, minutes: 20), name, shelf: 40, first_day: first }
}

fn pinned(shop: Shop) -> Shop { Shop { ..shop, pinned_to: shop.first_day } }

test "hours that the pinned shops alone don't fit are refused, naming a day and its pinned shops" {
  before = board(
    [
      pinned(booked(1, "Bo", 0)),
      pinned(booked(2, "Anna", 7, frequency: :fortnightly)),
      booked(3, "Cy", 0, frequency: :monthly),
      pinned(booked(4, "Dee", 1)),
    ],
    hour,
  )
  runs_over = "Monday, week 2 would run over with just its pinned shops: Anna, Bo."
  (work, reason) = each(
    (WorkWeek { ..hour, day_minutes: 59 }, runs_over),
    (WorkWeek { ..hour, drive_minutes: 21 }, runs_over),
    (WorkWeek { ..hour, lunch: 1 }, runs_over),
    (
      WorkWeek { ..hour, days: [:tuesday] },
      "Monday can't be a day off, since it has pinned shops: Anna, Bo.",
    ),
  )
  var territory = copy before
  set_work(edit territory, work) catch refusal {
    expect refusal.reason == reason and territory == before
    return
  }

  panic("it wasn't refused")
}

test "shorter days are replanned around a pin, though its card is last and it saves the least" {
  anna = Shop { ..pinned(booked(3, "Anna", 0)), weekly_sales: 0 }
  var territory = board([booked(1, "Bo", 0), booked(2, "Cy", 1), anna], hour)
  set_work(edit territory, WorkWeek { ..hour, day_minutes: 40 })
  expect first_days(territory) == [none, some(1), some(0)]
}

test "a pinned shop isn't moved or demoted to make room for one that didn't fit" {
  anna = Shop { ..booked(1, "Anna", 0), call_minutes: 40 }
  bo = Shop { ..anna, id: 2, frequency: :monthly, shelf: 99, closed: [:tuesday], first_day: none }
  var free = board([anna, bo], hour), held = board([pinned(anna), bo], hour)
  expect not trades.suggest(free.calendar()).is_empty()
  expect trades.suggest(held.calendar()).is_empty() and trades.trade_all(held.calendar()) is none

  free.fit_in_the_rest()
  held.fit_in_the_rest()
  held.replan()
  expect first_days(free)[0] == 1 and first_days(held) == [some(0), none]
}

test "a new column unpins a shop, and a new place in its column doesn't" {
  var territory = board([pinned(booked(1, "Anna", 1)), booked(2, "Bo", 0)], hour)
  territory.move_shop(1, :weekly, before: none)
  expect territory.shops[1].pinned_to == 1
  territory.move_shop(1, each(Frequency.monthly, Frequency.unranked), before: none)
  expect territory.shops[1].pinned_to is none
}

test "a saved board whose pins can't be kept is damaged" {
  anna = pinned(booked(3, "Anna", 0))
  shops: List<Shop> = each(
    [Shop { ..anna, first_day: 1 }],
    [Shop { ..anna, closed: [:monday] }],
    [Shop { ..anna, frequency: :unranked }],
    [booked(1, "Bo", 0), booked(2, "Cy", 0), anna],
  )
  expect Territory.open(SavedTerritory { ..saved_board(shops, hour), next_id: 4 }) is none
}

fn refusal_of(territory: Territory, change: fn(edit Territory) fails PinRefusal) -> Text {
  var changed = copy territory
  change(edit changed) catch refusal {
    expect changed == territory
    return refusal.reason
  }

  "none"
}

test "a pin that fits moves no booked shop, and its old days go to one that was left out" {
  cy = Shop { ..booked(3, "Cy", 0), closed: [:tuesday], first_day: none }
  var territory = board([booked(1, "Anna", 0), booked(2, "Bo", 0), cy], hour)
  territory.pin_shop(1, 15)
  expect first_days(territory) == [some(1), some(0), some(0)]
  expect territory.shops.map(shop => shop.pinned_to) == [some(1), none, none]
}

test "a shop that didn't fit can be pinned, and so can a new one" {
  anna = Shop { ..booked(1, "Anna", 0), call_minutes: 40 }
  bo = Shop { ..anna, id: 2, name: "Bo", closed: [:tuesday], first_day: none }
  var territory = board(each([anna, bo][..], [anna][..]), hour)
  territory.save_shop(Shop { ..bo, pinned_to: 0 })
  expect first_days(territory) == [some(1), some(0)] and territory.next_id == 3
}

test "a shop changes places with a shorter one to make room" {
  short = Shop { ..booked(3, "Cy", 1), call_minutes: 10 }
  anna = pinned(booked(1, "Anna", 0))
  var territory = board([anna, booked(2, "Bo", 0), short, pinned(booked(4, "Dee", 1))], hour)
  territory.save_shop(Shop { ..anna, call_minutes: 30 })
  expect first_days(territory) == [some(0), some(1), some(0), some(1)]
}

test "a pin is refused with its reason" {
  anna = Shop { ..booked(1, "Anna", 0, frequency: :monthly), closed: [:friday] }
  territory = board(
    [anna, booked(2, "Bo", 1), Shop { ..booked(3, "Cy", 1), closed: [:monday] }],
    WorkWeek { ..hour, days: [:monday, :tuesday, :friday] },
  )
  expect refusal_of(territory, it => it.pin_shop(1, 11))
    == "Anna can't be pinned to “Fri, wk 2”. It's closed on Fridays."
  expect refusal_of(territory, it => it.pin_shop(1, 2))
    == "Anna can't be pinned to “Wed, wk 1”. Wednesday isn't a working day."
  expect refusal_of(territory, it => it.save_shop(Shop {
    ..anna,
    id: 0,
    call_minutes: 41,
    pinned_to: 21,
  }))
    == "Anna can't be pinned to “Mon, wk 4”. Monday, week 4 would run over, and no way was found to make room."
}

test "a file's pin doesn't take the day of a shop that the file has lengthened" {
  (anna, bo) = (booked(1, "Anna", 0), Shop { ..booked(2, "Bo", 1), closed: [:monday] })
  rows = [Shop { ..anna, pinned_to: 1 }, Shop { ..bo, call_minutes: 21 }]
  expect refusal_of(board([anna, bo], hour), it => it.save_shops(rows))
    == "Anna can't be pinned to “Every Tue”. Tuesday, week 1 would run over, and no way was found to make room."

  // No day could hold him now, and that isn't the pin's doing.
  var territory = board([anna, bo], hour)
  territory.save_shops([rows[0], Shop { ..bo, call_minutes: 41 }])
  expect first_days(territory) == [some(1), none]
}

test "a file's pins come before its new shops, though those save more" {
  new = Shop { ..booked(0, "New", 0), call_minutes: 40, closed: [:tuesday] }
  var territory = board(
    each([booked(1, "Anna", 1)][..], [Shop { ..booked(1, "Anna", 1), frequency: :unranked }][..]),
    hour,
  )
  territory.save_shops([new, Shop { ..new, name: "Last", weekly_sales: 0, pinned_to: 0 }])
  expect first_days(territory)[1..] == [none, some(0)]
}

test "a shop that a file has given a new column makes way for its pin, before any other does" {
  work = WorkWeek { ..hour, days: [:monday, :tuesday, :wednesday] }
  (anna, bo) = (booked(1, "Anna", 0), booked(2, "Bo", 1))
  (cy, eve) = (booked(3, "Cy", 0), booked(4, "Eve", 2, frequency: :monthly))
  var territory = board([anna, bo, cy, eve, booked(5, "Fay", 2)], work)
  territory.save_shops([
    Shop { ..anna, pinned_to: 1 },
    Shop { ..eve, frequency: :weekly, weekly_sales: 1, closed: [:monday] },
  ])
  expect first_days(territory) == [some(1), some(1), some(0), some(2), some(2)]
}
