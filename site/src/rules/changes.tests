// Makes any changes to any saved board, and checks what each one does to the calendar.
import random
import ./calendar { Calendar }
import ./cycle { Day, Frequency }
import ./helpers {
  ShopSketch, empty_board, is_booked, opened, saved_board, set_work, shops_from, visit_days,
}
import ./saved_territory { SavedTerritory }
import ./shop { Name, Shop, Units }
import ./slot { Slot }
import ./spelling { single_spaced }
import ./spreadsheet
import ./territory { Territory }
import ./trades
import ./work_week { WorkWeek }

// A day holds a shop or two, so most boards have more shops than hours.
type ShortDay = Int where 20 <= it <= 70
type Drive = Int where 0 <= it <= 20

data Hours { works_tuesdays: Bool, day_minutes: ShortDay, drive_minutes: Drive, lunch: Drive? }

// It chooses a card or a suggestion.
type Pick = u8

type Step =
  | sort
  | drag(Pick, above: Pick)
  | move(Pick, Frequency)
  | add(ShopSketch)
  | change(Pick, ShopSketch)
  | rename(Pick)
  | import_rows(known: Pick, List<ShopSketch>)
  | import_again
  | remove(Pick)
  | rank_the_rest
  | apply(Pick)
  | apply_all
  | fit_in
  | replan
  | set_hours(Hours)
  | set_lunch(Pick)
  | mark_as_told
  | pin(Pick, Pick)
  | unpin(Pick)
  | change_pinned(Pick, ShopSketch, Pick)
  | import_pins(List<(Pick, Pick)>, added: List<ShopSketch>)

fn Hours.work(self) -> WorkWeek {
  WorkWeek {
    days: if @works_tuesdays { [:monday, :tuesday] } else { [:monday] },
    day_minutes: @day_minutes + (@lunch else 0),
    drive_minutes: @drive_minutes,
    lunch: @lunch,
  }
}

// Its shops' days may be missing, or impossible.
fn saved_from(sketches: [ShopSketch], hours: Hours) -> SavedTerritory {
  saved_board(shops_from(sketches).map(shop => Shop { ..shop, id: shop.id + 1 }), hours.work())
}

fn board_from(sketches: [ShopSketch], hours: Hours) -> Territory {
  opened(saved_from(sketches, hours))
}

// The id, column and first day of each shop on the calendar.
fn bookings(territory: Territory) -> List<(Int, Frequency, Day)> { booked_in(territory.calendar()) }

fn booked_in(calendar: Calendar) -> List<(Int, Frequency, Day)> {
  var found = List<(Int, Frequency, Day)>()
  for at, shop in calendar.shops {
    found.push((shop.id, shop.frequency, calendar.first_days[at] else continue))
  }

  found.sorted_by(it => it.0)
}

// Returns the ids of the shops that the step is allowed to leave out.
fn take_step(edit territory: Territory, step: Step) -> List<Int> {
  before = copy territory
  try_step(edit territory, step) catch _ {
    expect territory == before
    return []
  }
}

// It's a Monday or a Tuesday.
fn day_from(pick: Pick) -> Day { Int(pick) % 2 + Int(pick) / 2 % 4 * 7 }

fn with_pin(shop: Shop, pick: Pick) -> Shop {
  if shop.frequency == :unranked { return shop }
  Shop { ..shop, pinned_to: day_from(pick) % shop.frequency.gap() }
}

fn try_step(edit territory: Territory, step: Step) -> List<Int> {
  shops = territory.shops.sorted_by(shop => shop.id)
  if shops.is_empty() { return [] }
  match step {
    :sort => territory.sort_by_loss()
    :drag(pick, above) => {
      shop = picked(shops, pick)
      territory.move_shop(shop.id, shop.frequency, before: picked(shops, above).id)
    }
    :move(pick, to) => {
      territory.move_shop(picked(shops, pick).id, to, before: none)
      return [picked(shops, pick).id]
    }
    :add(sketch) => territory.save_shop(shops_from([sketch])[0])
    :change(pick, sketch) => {
      territory.save_shop(Shop { ..shops_from([sketch])[0], id: picked(shops, pick).id })
      return [picked(shops, pick).id]
    }
    :rename(pick) => territory.save_shop(Shop { ..picked(shops, pick), name: "Renamed" })
    :import_rows(known, sketches) => {
      var rows = shops_from(sketches).map(shop => Shop { ..shop, id: 0 })
      if not rows.is_empty() { rows[0].id = picked(shops, known).id }
      territory.save_shops(rows)
      return rows.map(shop => shop.id)
    }
    :import_again => territory.save_shops(shops.map(shop => Shop { ..shop, first_day: none }))
    :remove(pick) => {
      territory.remove_shop(picked(shops, pick).id)
      return [picked(shops, pick).id]
    }
    :rank_the_rest => territory.rank_the_rest()
    :apply(pick) => {
      found = trades.suggest(territory.calendar())
      if not found.is_empty() { territory.apply(picked(found, pick)) }
    }
    :apply_all => if trades.trade_all(territory.calendar()) is some(all) { territory.apply(all) }
    :mark_as_told => territory.mark_all_as_told()
    :pin(pick, day) => territory.pin_shop(picked(shops, pick).id, day_from(day))
    :unpin(pick) => territory.save_shop(Shop { ..picked(shops, pick), pinned_to: none })
    :change_pinned(pick, sketch, day) => {
      shop = with_pin(Shop { ..shops_from([sketch])[0], id: picked(shops, pick).id }, day)
      territory.save_shop(shop)
      if not shop.is_pinned() { return [shop.id] }
    }
    :import_pins(pins, sketches) => {
      added = shops_from(sketches).map(shop => Shop { ..shop, id: 0 })
      territory.save_shops(added + pins.map(((pick, day)) => with_pin(picked(shops, pick), day)))
    }
    :fit_in => territory.fit_in_the_rest()
    :replan => {
      territory.replan()
      return shops.map(shop => shop.id)
    }
    :set_hours(hours) => {
      set_work(edit territory, hours.work())
      return shops.map(shop => shop.id)
    }
    :set_lunch(pick) => {
      set_work(edit territory, WorkWeek { ..territory.settings.work, lunch: Int(pick) % 20 })
      return shops.map(shop => shop.id)
    }
  }

  []
}

fn picked<T: Copy>(items: [T], pick: Pick) -> T { items[Int(pick) % items.size] }

fn shuffled(territory: Territory, seed: u8) -> Territory {
  var other = territory.saved(), rng = random.new(seed)
  rng.shuffle(edit other.shops)
  opened(other)
}

test "a saved board opens with the days that it showed, whatever order its cards then take" (
  sketches: List<ShopSketch>,
  hours: Hours,
  seed: u8,
) {
  saved = saved_from(sketches, hours)
  shown = booked_in(Calendar(saved.shops, saved.settings.work))
  expect bookings(opened(saved)) == shown
  expect bookings(shuffled(opened(saved), seed)) == shown
}

test "no change drops another shop, or leaves a calendar that the cards' order could alter" (
  sketches: List<ShopSketch>,
  hours: Hours,
  steps: List<Step>,
  seed: u8,
) {
  var territory = board_from(sketches, hours)
  for step in steps {
    before = bookings(territory)
    touched = take_step(edit territory, step)
    after = bookings(territory)
    expect before.all(was => touched.has(was.0) or after.any(now => now.0 == was.0))
    if step is :sort | :drag(_, _) | :unpin(_) { expect after == before }
    expect bookings(shuffled(territory, seed)) == after
  }
}

test "a change gives the same calendar whatever order the cards were in" (
  sketches: List<ShopSketch>,
  hours: Hours,
  steps: List<Step>,
  seed: u8,
) {
  var territory = board_from(sketches, hours)
  for step in steps {
    var other = shuffled(territory, seed)
    _ = take_step(edit territory, step)

    // Which suggestions are offered may depend on the order, and each shows what it will do.
    if step is :apply(_) | :apply_all { continue }
    _ = take_step(edit other, step)
    expect bookings(other) == bookings(territory)
  }
}

// The ids of the shops whose pins the step may change.
fn repinned_by(step: Step, shops: [Shop]) -> List<Int> {
  picks: List<Pick> = match step {
    :move(pick, _) | :change(pick, _) | :import_rows(pick, _) | :remove(pick) => [pick]
    :pin(pick, _) | :unpin(pick) | :change_pinned(pick, _, _) => [pick]
    :import_pins(pins, _) => pins.map(it => it.0)
    else => []
  }

  picks.map(pick => picked(shops.sorted_by(shop => shop.id), pick).id)
}

test "a pinned shop is visited on just its pinned days, whatever else changes" (
  sketches: List<ShopSketch>,
  hours: Hours,
  steps: List<Step>,
) {
  var saved = board_from(sketches, hours).saved()
  for edit shop in saved.shops {
    if shop.id % 2 == 1 { shop.pinned_to = shop.first_day }
  }

  var territory = opened(saved)
  for step in steps {
    before = copy territory.shops
    if before.is_empty() { return }
    _ = take_step(edit territory, step)
    for was in before {
      expect not was.is_pinned()
        or repinned_by(step, before).has(was.id)
        or territory.shops.any(
          now => (now.id, now.frequency, now.pinned_to) == (was.id, was.frequency, was.pinned_to)
        )
    }

    days = days_by_id(territory)
    for shop in territory.shops {
      first = shop.pinned_to else continue
      expect days.get(shop.id) == days_in(Slot { frequency: shop.frequency, first })
    }
  }
}

test "a pin that fits is taken and moves nobody, and any other moves only those that it must" (
  sketches: List<ShopSketch>,
  hours: Hours,
  pick: Pick,
  day: Pick,
) {
  var territory = board_from(sketches, hours)
  ranked = territory.shops.filter(shop => shop.frequency != :unranked)
  if ranked.is_empty() { return }
  shop = with_pin(picked(ranked, pick), day)
  others = ranked.filter(other => other.id != shop.id and is_booked(other))
  fits = Calendar(others, hours.work()).has_room(shop, shop.pinned_to else panic("it's ranked"))
  match each("form", "file", "drag") {
    "form" => territory.save_shop(shop)
    "file" => territory.save_shops([shop] + others)
    else => territory.pin_shop(shop.id, day_from(day))
  } catch _ {
    expect not fits
    return
  }

  expect territory.shops.has(Shop { ..shop, first_day: shop.pinned_to })
  for was in others {
    if territory.shops.has(was) { continue }
    rest = territory.shops.filter(other => other.id != was.id and is_booked(other))
    expect not fits and territory.shops.any(now => now.id == was.id and is_booked(now))
    expect not Calendar(rest, hours.work()).has_room(was, was.first_day else panic("it was booked"))
  }
}

// The days on whose rounds each shop is a stop, by its id.
fn days_by_id(territory: Territory) -> Map<Int, List<Int>> {
  calendar = territory.calendar()
  var days = Map<Int, List<Int>>()
  for at, shop in calendar.shops { days[shop.id] = visit_days(calendar, at) }

  days
}

fn days_in(slot: Slot?) -> List<Int> {
  days = slot else return []
  List.filled_by(days.frequency.visits, visit => days.first + visit * 28 / days.frequency.visits)
}

test "the shops to tell are those whose visits aren't as they were when last marked" (
  sketches: List<ShopSketch>,
  hours: Hours,
  steps: List<Step>,
) {
  var territory = board_from(sketches, hours), told = days_by_id(territory)
  for step in steps {
    if territory.shops.is_empty() { return }
    _ = take_step(edit territory, step)
    if step is :mark_as_told { told = days_by_id(territory) }
    var expected = List<(Int, List<Int>, List<Int>)>()
    for id, now in days_by_id(territory) {
      was: List<Int> = told.get(id) else []
      if was != now { expected.push((id, was, now)) }
    }

    listed = territory.shops_to_tell().map(it => (it.shop.id, days_in(it.was), days_in(it.now)))
    expect listed.sorted() == expected.sorted()
    expect opened(territory.saved()) == territory
  }
}

// Those that were left out have no say in whether there's room for the one that's changed.
test "a shop that's changed stays on the calendar if the others that are on it leave room" (
  sketches: List<ShopSketch>,
  hours: Hours,
  pick: Pick,
  sketch: ShopSketch,
) {
  var territory = board_from(sketches, hours)
  booked = territory.shops.filter(is_booked)
  if booked.is_empty() { return }
  was = picked(booked, pick)
  var now = Shop { ..shops_from([sketch])[0], id: was.id, first_day: none }
  match each("form", "file", "drag") {
    "form" => territory.save_shop(now)
    "file" => territory.save_shops([now])
    else => {
      now = Shop { ..was, frequency: now.frequency, first_day: none }
      territory.move_shop(was.id, now.frequency, before: none)
    }
  }

  others = Calendar(booked.filter(shop => shop.id != was.id), hours.work())
  if hours.work().cycle_days().any(day => others.has_room(now, day)) {
    expect territory.shops.any(shop => shop.id == was.id and is_booked(shop))
  }
}

test "a file of longer visits drops nobody, if every shop still fits on its own day" (
  sketches: List<ShopSketch>,
  hours: Hours,
) {
  var territory = board_from(sketches, hours)
  rows = territory.shops.filter(is_booked)
    .map(shop => Shop { ..shop, call_minutes: shop.call_minutes + 1 })
  territory.save_shops(rows)
  if Calendar(rows, hours.work()).planned_shops() == rows {
    expect rows.all(row => territory.shops.any(shop => shop.id == row.id and is_booked(shop)))
  }
}

test "fitting shops in drops nobody, and moves no shop that could have kept its day" (
  sketches: List<ShopSketch>,
  hours: Hours,
) {
  var territory = board_from(sketches, hours)
  before = copy territory.shops
  territory.fit_in_the_rest()
  after = territory.shops
  expect after == before or after.count(is_booked) > before.count(is_booked)
  for at, was in before {
    first = was.first_day else continue
    expect is_booked(after[at])
    others = Calendar(after.filter(shop => shop.id != was.id and is_booked(shop)), hours.work())
    expect after[at] == was or not others.has_room(was, first)
  }
}

// What the calendar doesn't depend on. Closed days are a set, and a neighborhood's capitals don't
// make it another place.
data Correction {
  shop: Pick,
  name: Name,
  sales: Units,
  shelf: Units,
  is_locked: Bool,
  shouts: Bool,
}

fn corrected(shops: [Shop], correction: Correction) -> Shop {
  was = picked(shops, correction.shop)
  Shop {
    ..was,
    name: correction.name,
    neighborhood: if correction.shouts { was.neighborhood.upper_ascii() } else { was.neighborhood },
    weekly_sales: correction.sales,
    shelf: correction.shelf,
    closed: was.closed.reversed(),
    is_locked: correction.is_locked,
    first_day: none,
  }
}

test "new names, sales, shelves and locks are saved, and change nobody's days" (
  sketches: List<ShopSketch>,
  hours: Hours,
  corrections: List<Correction>,
) {
  var territory = board_from(sketches, hours)
  if territory.shops.is_empty() { return }
  before = bookings(territory)
  rows = corrections.map(correction => corrected(territory.shops, correction))
  if each("form", "file") == "file" {
    territory.save_shops(rows)
  } else {
    for row in rows { territory.save_shop(row) }
  }

  expect bookings(territory) == before
  for shop in territory.shops {
    row = rows.last_where(it => it.id == shop.id) else continue
    expect Shop { ..shop, neighborhood: row.neighborhood, first_day: none } == row
  }
}

test "a shop that's unranked throughout changes nobody's days" (
  sketches: List<ShopSketch>,
  hours: Hours,
  added: ShopSketch,
  changed: ShopSketch,
) {
  var territory = board_from(sketches, hours)
  (before, id, by_file) = (bookings(territory), territory.next_id, each(false, true))
  for (sketch, row_id) in [(added, 0), (changed, id)] {
    row = Shop { ..shops_from([sketch])[0], id: row_id, frequency: :unranked, first_day: none }
    if by_file {
      territory.save_shops([row] + territory.shops.filter(shop => shop.id != id))
    } else {
      territory.save_shop(row)
    }

    expect bookings(territory) == before and territory.shops.has(Shop { ..row, id })
  }

  territory.remove_shop(id)
  expect bookings(territory) == before and territory.shops.size == sketches.size
}

type Gap = space | tab | no_break

table text_of(gap: Gap) -> Str {
  :space    => " "
  :tab      => "\t"
  :no_break => "\u{a0}"
}

// The same shops, in neighborhoods of two words that have these gaps between them.
fn spaced(shops: [Shop], gaps: [(Gap, List<Gap>)]) -> List<Shop> {
  List.filled_by(shops.size, at => {
    gap = if gaps.get(at) is some((first, rest)) {
      "{text_of(first)}{rest.map(text_of).join("")}"
    } else {
      " "
    }

    Shop { ..shops[at], neighborhood: "Far{gap}{shops[at].neighborhood}" }
  })
}

fn import_file(edit territory: Territory, shops: [Shop]) {
  territory.save_shops(spreadsheet.read(spreadsheet.write(shops), territory.shops).shops)
}

test "files give the same board however their neighborhoods are spaced" (
  sketches: List<ShopSketch>,
  hours: Hours,
  gaps: List<(Gap, List<Gap>)>,
) {
  shops = shops_from(sketches)
  var plain = empty_board(hours.work()), odd = copy plain
  for rows in [shops[..shops.size / 2], shops[..]] {
    import_file(edit plain, spaced(rows, []))
    import_file(edit odd, spaced(rows, gaps))
    expect odd == plain and odd.shops.size == rows.size
  }
}

test "on a board that has several spacings, a correction changes no booked shop's days" (
  sketches: List<ShopSketch>,
  hours: Hours,
  gaps: List<(Gap, List<Gap>)>,
  corrections: List<Correction>,
  seed: u8,
) {
  saved = saved_from(sketches, hours)
  var territory = opened(SavedTerritory { ..saved, shops: spaced(saved.shops, gaps) })
  if territory.shops.is_empty() { return }
  for correction in corrections {
    var other = shuffled(territory, seed), shop = corrected(territory.shops, correction)
    shop.neighborhood = single_spaced(shop.neighborhood)
    before = bookings(territory)
    territory.save_shop(shop)
    expect before.all(was => bookings(territory).has(was))
    other.save_shop(shop)
    expect other.shops.sorted_by(it => it.id) == territory.shops.sorted_by(it => it.id)
  }
}
