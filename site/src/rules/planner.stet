// Chooses each shop's days. It first tries to save as many sales as it can, and then to even out
// the days and keep neighbors together. It's a search, so it may not find the very best plan.
import random { Rng }
import ./calendar { Calendar }
import ./correction { corrects }
import ./shop { Shop }
import ./slot { Slot, slot_of }
import ./spelling { place_key }
import ./work_week { WorkWeek }
import ./workload { Workload, overrun_cost, slots_for }

// Shops get used to their day, so after a small change one only moves if that gains as much as
// relieving a day that runs this many minutes past the average.
const minutes_worth_a_move = 30

// These keep a search to a fraction of a second, however many shops there are. A placement is one
// shop's search for its cheapest slot. Neither limits the search for a shop that has just been
// changed.
const max_placements = 80_000
const max_shops_to_make_room_for = 8

// Lower is better, and the first field counts first.
data Score { worth_left_out: Int, cost: Int }
Score is Ordered

data Offer { slot: Slot, cost: Int }
data Departure { at: Size, from: Slot? }

type Planner {
  load: Workload,
  // The slots that each shop could have.
  options: List<List<Slot>>,
  // The units that each shop's visits save. There's one more, so that every shop is worth fitting.
  worths: List<Int>,
  // The shops that it may move, with those that save the most for each minute first. A pinned shop
  // isn't one, and nor is one with no options.
  by_merit: List<Size>,
}

// Finds days for the shops that have none, and leaves nearly all the others as they are. No shop
// that fits on its own day is left out for another. `before` has the shops before the change. Those
// that it has cost their days come first, then any others that it has changed, and then the rest.
pub fn repair(shops: [Shop], work: WorkWeek, before: [Shop] = []) -> Calendar {
  var planner = Planner(shops, work)
  lost_days = planner.give_days_back(shops, before)
  without_days = planner.waiting()
  changed_while_waiting = planner.changed_while_waiting(shops, before)
  planner.book_making_room_for_all(lost_days)
  planner.book_making_room_for_all(changed_while_waiting)
  planner.book_making_room_for_some(planner.waiting(), max_shops_to_make_room_for)

  // Nobody has been told these days yet, so they may be moved freely.
  planner.search(without_days.filter(at => planner.load.slots[at] is not none))
  planner.even_out(copy planner.by_merit, overrun_cost(minutes_worth_a_move))

  // All that moving may have opened up room for a changed shop.
  rest = without_days.filter(at => not lost_days.has(at) and not changed_while_waiting.has(at))
  planner.book_in_place_of_later_groups([lost_days, changed_while_waiting, rest])
  Calendar(planner.load.proposal(shops), work)
}

// Finds days for the shops that have none, where there's room without moving anyone.
pub fn use_free_time(shops: [Shop], work: WorkWeek) -> Calendar {
  var planner = Planner(shops, work)
  planner.book_in_free_time(planner.waiting())
  Calendar(planner.load.proposal(shops), work)
}

// Finds days for the shops that have none, and moves others only to make room for them.
pub fn make_room_for_left_out(shops: [Shop], work: WorkWeek) -> Calendar {
  var planner = Planner(shops, work)
  usual = copy planner.load.slots
  planner.book_making_room_for_some(planner.waiting(), planner.affordable_tries())
  planner.book_in_free_time(planner.waiting())
  planner.send_back(usual)
  Calendar(planner.load.proposal(shops), work)
}

// Puts each pinned shop on its days, and moves others only to make room. It drops nobody, so a day
// may still run over. `before` has the shops before the change.
pub fn make_room_for_pins(shops: [Shop], work: WorkWeek, before: [Shop]) -> List<Shop> {
  var planner = Planner(shops, work)

  // A shop that lost its day by being changed gets one first, so that no pin takes its place.
  lost_days = planner.give_days_back(shops, before)
  planner.book_making_room_for_all(lost_days)

  // Nobody has been told those new days yet, so they're the first to give way.
  planner.by_merit.sort_by(at => not lost_days.has(at))
  usual = copy planner.load.slots
  for at, shop in shops {
    if shop.is_pinned() { planner.load.set(at, planner.options[at].first()) }
  }

  planner.work_off_overtime()
  planner.send_back(usual)
  planner.load.proposal(shops)
}

// Moves shops off any days that run over, and others only to make room. None is left out that would
// fit in place of one that saves less. Any time that's left goes to the shops that had no day.
pub fn make_room_for_lunch(shops: [Shop], work: WorkWeek) -> Calendar {
  var planner = Planner(shops, work)
  usual = shops.map(slot_of)
  for at, slot in usual { planner.load.set(at, slot) }

  planner.work_off_overtime()
  for at in planner.by_merit.reversed() {
    if planner.load.is_on_overlong_day(at) { planner.load.set(at, none) }
  }

  // Those that have just lost their days come before any that had none.
  had_days = planner.by_merit.filter(at => usual[at] is not none)
  loop {
    taken_off = had_days.filter(at => planner.load.slots[at] is none)
    planner.book_making_room_for_some(taken_off, planner.affordable_tries())
    planner.send_back(usual)
    if not planner.book_in_place_of_lesser(had_days) { break }
  }

  had_none = planner.by_merit.filter(at => usual[at] is none)
  while planner.book_in_place_of_lesser(had_none) {}

  Calendar(planner.load.proposal(shops), work)
}

// Searches for a better plan than the shops have, however many of them that moves.
pub fn replan(shops: [Shop], work: WorkWeek) -> Calendar {
  var planner = Planner(shops, work)
  planner.book_in_free_time(planner.waiting())
  (as_it_was, score) = (planner.load.proposal(shops), planner.score())
  planner.search(copy planner.by_merit)
  planner.book_in_free_time(planner.waiting())

  // The search wanders among plans that tie, and one of those isn't worth moving anyone for.
  Calendar(if planner.score() < score { planner.load.proposal(shops) } else { as_it_was }, work)
}

// Begins with each shop on its proposed day, where that's allowed and fits. Pinned shops go first.
fn Planner.new(shops: [Shop], work: WorkWeek) -> Planner {
  options = shops.map(shop => slots_for(shop, shop.frequency, work))
  worths = shops.map(shop => shop.demand() - shop.lost_units(shop.frequency) + 1)
  var load = Workload.empty(shops, work), by_merit = List<Size>()
  for at in List.filled_by(shops.size, at => at).sorted_by(at => not shops[at].is_pinned()) {
    shop = shops[at]
    if not shop.is_pinned() and not options[at].is_empty() { by_merit.push(at) }
    usual = options[at].first_where(slot => slot.first == shop.first_day) else continue
    if load.added_cost(at, usual) is not none { load.set(at, usual) }
  }

  by_merit.sort_by(at => -worths[at] * 1000 / (shops[at].call_minutes * shops[at].frequency.visits))
  Planner { load, options, worths, by_merit }
}

fn Planner.waiting(self) -> List<Size> { @by_merit.filter(at => @load.slots[at] is none) }

fn Planner.score(self) -> Score {
  Score { worth_left_out: @waiting().sum(at => @worths[at]), cost: @load.cost() }
}

// The cheapest slot that has room for a shop that has none.
fn Planner.cheapest(self, at: Size) -> Offer? {
  var best: Offer? = none
  for slot in @options[at] {
    cost = @load.added_cost(at, slot) else continue
    if best is some(offer) and offer.cost <= cost { continue }
    best = Offer { slot, cost }
  }

  best
}

fn Planner.place(edit self, at: Size) {
  if @cheapest(at) is some(offer) { @load.set(at, offer.slot) }
}

// A shop that has been changed gets the day that it had `before`, if it's in the same column and
// place, and still fits. Returns those that had a day and don't get it back.
fn Planner.give_days_back(edit self, shops: [Shop], before: [Shop]) -> List<Size> {
  booked = Map.of(before.filter(was => was.first_day is not none), was => (was.id, was))
  var lost_days = List<Size>()
  for at in @waiting() {
    was = booked.get(shops[at].id) else continue
    usual = @options[at].first_where(
      slot => slot.frequency == was.frequency and slot.first == was.first_day
    )
    has_moved = place_key(shops[at].neighborhood) != place_key(was.neighborhood)
    if usual is some(slot) and not has_moved and @load.added_cost(at, slot) is not none {
      @load.set(at, slot)
    } else {
      lost_days.push(at)
    }
  }

  lost_days
}

// The shops that had no day, and that the change has given something new to ask for.
fn Planner.changed_while_waiting(self, shops: [Shop], before: [Shop]) -> List<Size> {
  unbooked = Map.of(before.filter(was => was.first_day is none), was => (was.id, was))
  @waiting().filter(at => unbooked.get(shops[at].id) is some(was) and not corrects(shops[at], was))
}

// There are five ways to book a list of shops. The first moves nobody, the next two may move other
// shops, and the last two may leave out one of the list for another.

// Books each shop that has no slot, if there's room for it as things are.
fn Planner.book_in_free_time(edit self, shops: [Size]) {
  for at in shops {
    if @load.slots[at] is none { @place(at) }
  }
}

// Only seeks room for the first `tries` of the shops that don't fit, once each.
fn Planner.book_making_room_for_some(edit self, shops: [Size], tries: Size) {
  @book_in_free_time(shops)
  waiting = shops.filter(at => @load.slots[at] is none)
  for at in waiting[..min(waiting.size, tries)] { @make_room(at) }
}

// Seeks room for every shop that doesn't fit. Making room for one can help another, so they take
// turns until each has failed since the last success.
fn Planner.book_making_room_for_all(edit self, shops: [Size]) {
  @book_in_free_time(shops)
  var waiting = shops.filter(at => @load.slots[at] is none), failures = 0
  while failures < waiting.size {
    at = waiting.remove(0)
    @make_room(at)
    if @load.slots[at] is none {
      waiting.push(at)
      failures += 1
    } else {
      failures = 0
    }
  }
}

// Books each group wherever there's room, though a later group has taken it. Otherwise a shop that
// has a slot keeps it.
fn Planner.book_in_place_of_later_groups(edit self, groups: [List<Size>]) {
  usual = copy @load.slots
  for group in groups {
    for at in group { @load.set(at, none) }
  }

  for group in groups {
    for at in group {
      if usual[at] is some(slot) and @load.added_cost(at, slot) is not none { @load.set(at, slot) }
    }

    @book_in_free_time(group)
  }
}

// Lets each of these shops that doesn't fit replace the least of them that it can. Returns true if
// any did, which always saves more in all, and may have left room for another.
fn Planner.book_in_place_of_lesser(edit self, shops: [Size]) -> Bool {
  @book_in_free_time(shops)
  by_worth = shops.sorted_by(at => @worths[at])
  var has_replaced_any = false
  for at in reverse by_worth {
    if @load.slots[at] is none { @place(at) }
    for lesser in by_worth {
      if @load.slots[at] is not none or @worths[lesser] >= @worths[at] { break }
      if @replace(lesser, at) { has_replaced_any = true }
    }
  }

  has_replaced_any
}

// Leaves out a booked shop if that makes room for one that has none, or else changes nothing.
fn Planner.replace(edit self, booked: Size, at: Size) -> Bool {
  usual = copy (@load.slots[booked] else return false)
  @load.set(booked, none)
  @place(at)
  if @load.slots[at] is none { @load.set(booked, usual) }
  @load.slots[at] is not none
}

// Making room can move more shops than it needed to. Each returns to its usual slot if that has
// room, which may in turn leave room for another to return.
fn Planner.send_back(edit self, usual: [Slot?]) {
  var has_sent_any = true
  while has_sent_any {
    has_sent_any = false
    for at, was in usual {
      slot = was else continue
      if @load.slots[at] == slot or not @load.could_move(at, [slot]) { continue }
      @load.set(at, slot)
      has_sent_any = true
    }
  }
}

// Moves each of these shops to its cheapest slot, if that saves more than `least_gain`.
fn Planner.even_out(edit self, shops: [Size], least_gain: Int) {
  for at in shops {
    usual = copy (@load.slots[at] else continue)
    @load.set(at, none)
    usual_cost = @load.added_cost(at, usual) else panic("it was just there")
    best = @cheapest(at) else panic("its own slot has room")
    @load.set(at, if usual_cost - best.cost > least_gain { best.slot } else { usual })
  }
}

// Fits a shop in by moving others to days that have room, or else changes nothing.
fn Planner.make_room(edit self, at: Size) {
  usual = copy @load.slots[at]
  for slot in copy @options[at] {
    @load.set(at, slot)
    moved = @relieve_overlong_days(staying: at)
    if @load.overtime() == 0 { return }
    for it in moved { @load.set(it.at, it.from) }
  }

  @load.set(at, usual)
}

// How many shops a search has time to make room for. Doing that for one may take a placement for
// every shop on the board.
fn Planner.affordable_tries(self) -> Size { max_placements / max(1, @options.size) }

// It drops nobody, so a day may still run over.
fn Planner.work_off_overtime(edit self) {
  @relieve_overlong_days()

  // A shop that has nowhere to go may still change places with a shorter one.
  stuck = @by_merit.filter(at => @load.is_on_overlong_day(at))
  for at in stuck[..min(stuck.size, @affordable_tries())] {
    if @load.overtime() > 0 { @make_room(at) }
  }
}

// Moves shops off the days that run over, where others have room.
fn Planner.relieve_overlong_days(edit self, staying: Size? = none) -> ignorable List<Departure> {
  var moved = List<Departure>()
  for at in copy @by_merit {
    if at == staying or not @load.is_on_overlong_day(at) { continue }
    usual = copy @load.slots[at]
    @load.set(at, none)
    @load.set(at, @cheapest(at)?.slot else usual)
    if @load.slots[at] != usual { moved.push(Departure { at, from: usual }) }
  }

  moved
}

// Looks for a better plan in which only these shops move. They're in order of merit.
fn Planner.search(edit self, movable: [Size]) {
  var rng = random.new(1), placements = 0
  for _ in 0..movable.size * 10 {
    placements += @reshuffle(edit rng, movable)
    if placements > max_placements { break }
  }

  @even_out(movable, 0)
}

// Takes a few neighborhoods off the calendar and puts them back in another order, which is kept
// unless it's worse. Returns the number of shops that it placed.
fn Planner.reshuffle(edit self, edit rng: Rng, movable: [Size]) -> Size {
  chosen = @choose_neighborhoods(edit rng, movable)
  var shops = movable.filter(at => chosen.has(@load.jobs[at].neighborhood))
  before = @score()
  usual = shops.map(at => (at, @load.slots[at]))
  for at in shops { @load.set(at, none) }

  // When time is short, the best shops should go first. Otherwise the weekly ones should, since
  // the others can then join them in any week.
  if before.worth_left_out == 0 or rng.chance(0.5) {
    rng.shuffle(edit shops)
    shops.sort_by(at => -@options[at][0].frequency.visits)
    shops.sort_by(at => chosen.find(@load.jobs[at].neighborhood) else panic("it was chosen"))
  }

  for at in shops { @place(at) }
  @even_out(shops, 0)
  if @score() > before {
    for (at, slot) in usual { @load.set(at, slot) }
  }

  shops.size
}

// Taking off a neighborhood that has no visits frees no time, so only one is chosen from them all.
fn Planner.choose_neighborhoods(self, edit rng: Rng, movable: [Size]) -> List<Size> {
  placed = movable.filter(at => @load.slots[at] is not none)
  var chosen = rng.sample(placed, rng.between(1, 2)).map(at => @load.jobs[at].neighborhood)
  chosen.push(rng.below(@load.neighborhood_count))
  rng.shuffle(edit chosen)
  chosen
}
