// Who gets a day when a file changes many shops at once.
import random { Rng }
import ./calendar { Calendar }
import ./cycle { Weekday }
import ./helpers {
  dollars_lost, empty_board, import_rows, is_booked, left_out_names, mondays_and_tuesdays, numbered,
  sample_board, set_work, shop_in,
}
import ./shop { Shop }
import ./work_week { WorkWeek }

test "shops that a file closes on their day change places with others, however many they are" {
  (count, minutes) = each((9, 51), (30, 15))
  var territory = empty_board(mondays_and_tuesdays)
  import_rows(
    edit territory,
    numbered("A", count, "Town,1000,1000,{minutes},Tue,weekly")
      + numbered("B", count, "Town,1000,1000,{minutes},,weekly")
      + ["Tiny,Town,1,1,{minutes},Tue,weekly"],
  )
  expect left_out_names(territory) == ["Tiny"] and dollars_lost(territory) == 24

  import_rows(edit territory, numbered("A", count, "Town,1000,1000,{minutes},Mon,weekly"))
  expect left_out_names(territory) == ["Tiny"] and dollars_lost(territory) == 24
  expect territory.shops[..count].all(shop => shop.first_day == 1)
  expect territory.shops[count..count * 2].all(shop => shop.first_day == 0)
}

test "the sample has room for all of Old Town to close on Tuesdays, even with a lunch" {
  set_time_limit(120s)
  var territory = sample_board()
  set_work(edit territory, WorkWeek { lunch: 30 })
  old_town = territory.shops.filter(shop => shop.neighborhood == "Old Town")
  territory.save_shops(old_town.map(shop => Shop { ..shop, closed: [:tuesday], first_day: none }))
  expect old_town.size == 24
  expect left_out_names(territory).is_empty() and dollars_lost(territory) == 7248
}

test "a shop that was left out comes before the others once a file changes it" {
  var territory = empty_board(mondays_and_tuesdays)
  import_rows(edit territory, ["Ann,Town,9,9,200,Tue,weekly", "Bo,Town,9,9,200,,weekly"])
  import_rows(edit territory, numbered("Big", 8, "Town,1000,1000,480,,weekly"))
  import_rows(edit territory, ["Cy,Town,1,1,480,,weekly"])
  expect territory.shops[1].first_day == 1

  import_rows(edit territory, ["Cy,Town,1,1,400,Mon,weekly"])
  expect territory.shops[1].first_day == 0 and not left_out_names(territory).has("Cy")
}

// Each of the eight days holds one drive and 250 calls.
test "the largest file can have all its shops change places" {
  set_time_limit(120s)
  var territory = empty_board(WorkWeek { ..mondays_and_tuesdays, day_minutes: 270 })
  others = numbered("B", 1000, "Town,9,9,1,,monthly")
  import_rows(edit territory, numbered("A", 1000, "Town,9,9,1,Tue,monthly") + others)
  import_rows(edit territory, ["Tiny,Town,1,1,1,Tue,monthly"])
  import_rows(edit territory, numbered("A", 1000, "Town,9,9,1,Mon,monthly") + others)
  expect left_out_names(territory) == ["Tiny"]
}

fn only_open_on(day: Int) -> List<Weekday> { Weekday.all.filter(other => Int(other) != day) }

// Every day is full, and other shops are waiting. The file sends some of Monday's shops to other
// days, whose own shops are open all week, so there's room for them all.
test "a file of any length drops nobody, if each of its shops can change places" (seed: u64) {
  set_time_limit(120s)
  var rng = random.new(seed)
  (days, seats) = (rng.between(2, 5), rng.between(2, 30))
  work = WorkWeek { days: Weekday.all[..days], day_minutes: 20 + seats * 15 }
  var territory = empty_board(work)
  territory.save_shops(List.filled_by(days * seats + rng.below(12), _ => Shop {
    ..shop_in("Town", 0, :weekly),
    weekly_sales: rng.below(20),
  }))

  booked = territory.shops.filter(is_booked)
  var rows = booked
    .filter(shop => shop.first_day == 0)[..rng.between(1, seats)]
    .map(shop => Shop { ..shop, closed: only_open_on(rng.between(1, days - 1)), first_day: none })
  if each("no pins", "a pin") == "a pin" { rows[0] = Shop { ..rows[0], closed: [], pinned_to: 1 } }

  territory.save_shops(rows)
  expect territory.shops.filter(is_booked).map(shop => shop.id) == booked.map(shop => shop.id)
}

fn invent(edit rng: Rng, id: Int) -> Shop {
  Shop {
    ..shop_in("Area {rng.below(3)}", id, cycle.ranked[rng.below(3)], minutes: rng.between(5, 40)),
    weekly_sales: rng.below(60),
    shelf: rng.below(80),
    closed: if rng.chance(0.5) { [Weekday.all[rng.below(3)]] } else { [] },
  }
}

fn asks_anew(row: Shop, was: Shop) -> Bool {
  (row.neighborhood, row.frequency, row.call_minutes, row.closed)
    != (was.neighborhood, was.frequency, was.call_minutes, was.closed)
}

test "a shop that a file changes is never left out for one that had no day" (seed: u64) {
  set_time_limit(120s)
  var rng = random.new(seed)
  work = WorkWeek { days: Weekday.all[..3], day_minutes: rng.between(60, 240) }
  var territory = empty_board(work)
  territory.save_shops(List.filled_by(rng.between(5, 60), _ => invent(edit rng, 0)))
  before = copy territory.shops
  var rows = List<Shop>(), changed = List<Int>()
  for was in before {
    row = if rng.chance(0.5) { invent(edit rng, was.id) } else { copy was }
    if asks_anew(row, was) { changed.push(was.id) }
    rows.push(row)
  }

  territory.save_shops(rows + List.filled_by(rng.below(4), _ => invent(edit rng, 0)))
  had_days = before.filter(is_booked).map(shop => shop.id)
  for shop in territory.calendar().left_out() {
    if not changed.has(shop.id) { continue }

    // If it had no day either, it needn't come before the others that were changed.
    ahead = if had_days.has(shop.id) { copy had_days } else { had_days + changed }
    others = Calendar(territory.shops.filter(it => is_booked(it) and ahead.has(it.id)), work)
    expect not work.cycle_days().any(day => others.has_room(shop, day))
  }
}
