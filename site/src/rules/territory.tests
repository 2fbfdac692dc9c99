import json
import sim
import tasks
import ./helpers { board, empty_board, mondays_only, set_work, shop_in }
import ./trades
import ./work_week { WorkWeek }

// Their ids are 1, 2 and so on, and the last one is at the top.
fn with_shops(shops: [Shop]) -> Territory {
  var territory = empty_board(WorkWeek {})
  for shop in shops { territory.save_shop(Shop { ..shop, id: 0 }) }

  territory
}

fn three_shops() -> Territory {
  with_shops([
    shop_in("Harbor", 1, :weekly), shop_in("Hill", 2, :monthly), shop_in("Harbor", 3, :unranked),
  ])
}

fn ids(territory: Territory) -> List<Int> { territory.shops.map(shop => shop.id) }

test "a new shop gets its own id and a day, and joins its neighborhood however that's typed" {
  var territory = with_shops([shop_in("Old Town", 1, :weekly), shop_in("old TOWN", 2, :weekly)])
  expect territory.neighborhoods() == ["Old Town"]
  expect territory.shops.map(shop => shop.first_day) == [some(0), some(0)]
  expect territory.namesake(shop_in("OLD town", 2, :monthly))?.id == 2
  expect territory.namesake(shop_in("Hill", 2, :monthly)) is none

  territory.remove_shop(2)
  territory.save_shop(shop_in("Hill", 0, :weekly))
  expect ids(territory) == [3, 1]
}

test "a move puts a shop above another, or at the bottom" {
  var territory = three_shops()
  territory.move_shop(3, :weekly, before: 1)
  expect ids(territory) == [2, 3, 1]
  expect territory.shops[1].frequency == :weekly and territory.shops[1].first_day == 0

  territory.move_shop(2, :unranked, before: none)
  expect ids(territory) == [3, 1, 2] and territory.shops[2].first_day is none
  expect territory.neighborhoods() == ["Harbor", "Hill"]
}

test "a shop whose call grows too long is the one that's left out" {
  var territory = with_shops([shop_in("Harbor", 1, :weekly), shop_in("Harbor", 2, :weekly)])
  set_work(edit territory, WorkWeek { days: [:monday], day_minutes: 50 })
  territory.save_shop(shop_in("Harbor", 2, :weekly, minutes: 16))
  expect territory.calendar().left_out().map(shop => shop.id) == [2]
}

test "a shop that still fits after a change doesn't lose its time to one that was left out" {
  var territory = empty_board(mondays_only(60))
  territory.save_shop(Shop { ..shop_in("Harbor", 0, :weekly), weekly_sales: 1 })
  territory.save_shop(shop_in("Hill", 0, :weekly))
  booked = copy territory.shops[1]
  territory.save_shop(
    each(
      Shop { ..booked, call_minutes: 16 },
      Shop { ..booked, neighborhood: "HARBOR" },
      Shop { ..booked, frequency: :fortnightly },
    )
  )
  expect territory.calendar().left_out().map(shop => shop.neighborhood) == ["Hill"]
}

test "ranking the rest leaves ranked shops where they are" {
  var territory = three_shops()
  territory.rank_the_rest()
  expect territory.shops.map(shop => shop.frequency) == [:weekly, :monthly, :weekly]
  territory.sort_by_loss()
  expect ids(territory) == [2, 3, 1]
}

test "saved text reads back, unless it's damaged" {
  var saved = three_shops().saved()
  expect SavedTerritory.read(json.encode(saved)) == saved
  expect Territory.open(saved) == three_shops()
  saved.shops[0].id = each(1, 4)
  expect SavedTerritory.read(json.encode(saved)) is none and Territory.open(saved) is none
}

test "a board is damaged if a shop that's still to be added has been told its days" {
  var territory = three_shops()
  territory.mark_all_as_told()
  saved = SavedTerritory { ..territory.saved(), shops: [], next_id: 2 }
  expect SavedTerritory.read(json.encode(saved)) is none and Territory.open(saved) is none
}

test "a file's shops replace those that have their ids, and the rest are added" {
  var territory = three_shops()
  territory.save_shops([
    shop_in("HILL", 0, :weekly),
    Shop { ..shop_in("Harbor", 1, :weekly), shelf: 99 },
  ])
  expect ids(territory) == [3, 2, 1, 4] and territory.shops[2].shelf == 99
  expect territory.shops[3].neighborhood == "Hill" and territory.shops[3].first_day is not none
}

test "the board isn't a sample once its last shop is gone" {
  var territory = Territory { ..three_shops(), is_sample: true }
  for id in 1..=3 {
    expect territory.is_sample
    territory.remove_shop(id)
  }

  expect not territory.is_sample
}

test "a new working day takes a share of the work, and a new price moves nobody" {
  var territory = three_shops()
  set_work(edit territory, WorkWeek { days: [:monday], day_minutes: 70 })
  days = territory.calendar().first_days
  territory.set_settings(Settings { ..territory.settings, unit_price: 9 })
  expect territory.calendar().first_days == days

  set_work(edit territory, WorkWeek { days: [:monday, :friday], day_minutes: 70 })
  expect territory.calendar().rounds.all(round => round.stops.size <= 1)
}

test "a card's place doesn't decide which of two equal shops gets a day that's freed" (
  is_dragged: Bool,
) {
  var territory = empty_board(mondays_only(35))
  for _ in 1..=3 { territory.save_shops([shop_in("Harbor", 0, :weekly)]) }

  if is_dragged { territory.move_shop(3, :weekly, before: 2) }
  territory.remove_shop(1)
  expect territory.calendar().left_out().map(shop => shop.id) == [3]
}

test "a card's place doesn't decide who gets the time that joining two spellings frees" (
  is_dragged: Bool,
) {
  shops = [
    Shop { ..shop_in("Old  Town", 1, :weekly), first_day: 0 },
    Shop { ..shop_in("Old Town", 2, :weekly), first_day: 0 },
    shop_in("Old Town", 3, :weekly),
    shop_in("Old Town", 4, :weekly),
  ]
  var territory = board(shops, mondays_only(70))
  if is_dragged { territory.move_shop(4, :weekly, before: 3) }
  territory.save_shop(shop_in("Old Town", 1, :weekly))
  expect territory.calendar().left_out().map(shop => shop.id) == [4]
}

test "a suggestion can't be applied once the board has changed" {
  var territory = three_shops()
  found = copy trades.suggest(territory.calendar())[0]
  expect can_apply(territory, found)
  territory.remove_shop(3)
  sim.allow_panics(1)
  expect not can_apply(territory, found)
}

fn can_apply(territory: Territory, found: Suggestion) -> Bool {
  tasks.isolated(() => {
    var changed = copy territory
    changed.apply(found)
    changed != territory
  }) catch _ {
    false
  }
}
