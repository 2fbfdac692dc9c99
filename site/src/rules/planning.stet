// Plans a board's shops after a change. Each kind of change has its own way, and those that disturb
// the other shops least come first:
//
//   after_correction      A new name, sales, shelf or "Never suggest". Nobody's days change.
//   after_pinning         Only pinned shops have changed. Others move just to make room.
//   after_fitting_in      "Try to fit them in". Others move just to make room.
//   after_change          Any other change to one shop. A few others may move, and none is dropped.
//   after_many_changes    A file with no pins, or "Rank them for me". It's planned in the same way,
//                         or afresh if nobody had a day.
//   after_file_with_pins  Its pins get their days, and then it's like any other file.
//   after_new_lunch       Shops move off the days that would run over, and some may be dropped.
//   afresh                Replan, or new hours. Any shop that isn't pinned may move or be dropped.
//
// Each runs the planner, but takes nothing from it except days, and checks those.
import ./calendar { Calendar }
import ./comparisons {
  all_ask_the_same, books_somebody, differ_only_in_days, drops_nobody, has_same_days, moves_nobody,
  only_asks_for_pins,
}
import ./correction { corrects }
import ./cycle { Day }
import ./plan {
  a_plan_is_one_by_any_names, all_ask_no_more, are_alike, asking_no_more_still_fits, fits,
  have_allowed_days, is_plan,
}
import ./pins {
  check_pinned_days, check_room, on_their_pins, overlong_day, pins_alone, pins_are_allowed,
  pins_fit, pins_hold, pins_that_hold_fit_alone,
}
import ./planner
import ./shop { Shop }
import ./spelling { is_spelled_one_way }
import ./work_week { WorkWeek }

// Gives each shop the day that it had `before`. A repair would take the chance to move others.
pub fn after_correction(shops: [Shop], work: WorkWeek, before: [Shop]) -> List<Shop> {
  proved require is_plan(before, work) and pins_hold(before) and all_ask_the_same(shops, before)
  proved require if is_spelled_one_way(before) { is_spelled_one_way(shops) }
  claim is_plan(result, work) and has_same_days(result, before)
  claim every at, shop in shops {
    now = result[at]
    now == Shop { ..shop, neighborhood: now.neighborhood, first_day: now.first_day }
      and (now.neighborhood == shop.neighborhood
        or now.neighborhood == before[at].neighborhood
          and shop.frequency != :unranked
          and not is_spelled_one_way(before))
  }

  kept = List.filled_by(shops.size, at => Shop { ..shops[at], first_day: before[at].first_day })
  prove if is_spelled_one_way(before) { are_alike(kept, before) }
  proof a_plan_is_one_by_any_names(kept, before, work)
  if Calendar(kept, work).planned_shops() == kept { return kept }

  // A shop has joined another spelling of its neighborhood. If that saves a drive, the time goes to
  // those that were left out.
  planned = plan_by(kept, work, planner.use_free_time).planned_shops()
  if keeps_every_day(planned, before) { return planned }

  // It would leave a neighbor behind, on a day that has no time for two drives. So it has to wait.
  as_spelled = List.filled_by(kept.size, at => match kept[at].frequency {
    :unranked => kept[at]
    else => Shop { ..kept[at], neighborhood: before[at].neighborhood }
  })

  prove are_alike(as_spelled, before)
  proof a_plan_is_one_by_any_names(as_spelled, before, work)
  as_spelled
}

// It fails if the pinned shops can't have their days.
pub fn after_pinning(shops: [Shop], work: WorkWeek) -> List<Shop> {
  spec wanted = on_their_pins(shops)
  claim if succeeds {
    is_plan(result, work)
      and differ_only_in_days(result, shops)
      and pins_hold(result)
      and drops_nobody(result, shops, work)
  }

  // If they fit as things are, they're taken, and nobody else moves.
  claim if have_allowed_days(wanted, work) and fits(wanted, work) {
    succeeds and moves_nobody(result, wanted)
  }

  check_pinned_days(shops, work)
  var proposal = on_their_pins(shops)
  if overlong_day(proposal, work) is not none {
    proposal = with_room_for_pins(shops, work, before: shops)
  }

  moving_nobody(proposal, work, planner.use_free_time)
}

// The shops stay as they are, unless there's a way to book more of them.
pub fn after_fitting_in(shops: [Shop], work: WorkWeek) -> List<Shop> {
  proved require is_plan(shops, work)
  claim is_plan(result, work) and differ_only_in_days(result, shops)
  claim drops_nobody(result, shops, work) and (result == shops or books_somebody(result, shops))

  found =
    checked_repair(plan_by(shops, work, planner.make_room_for_left_out), shops).planned_shops()
  for at, shop in shops {
    if shop.first_day is none and found[at].first_day is not none { return found }
  }

  shops
}

// `before` has the shops before the change.
pub fn after_change(shops: [Shop], work: WorkWeek, before: [Shop] = []) -> List<Shop> {
  claim is_plan(result, work) and differ_only_in_days(result, shops)
  claim if fits(shops, work) { drops_nobody(result, shops, work) }

  found = plan_by(shops, work, (entered, week) => planner.repair(entered, week, before: before))
  checked_repair(found, shops).planned_shops()
}

// If nobody had a day `before`, a full search can't upset anyone.
pub fn after_many_changes(shops: [Shop], work: WorkWeek, before: [Shop]) -> List<Shop> {
  if before.all(shop => shop.first_day is none) { return afresh(shops, work) }
  after_change(shops, work, before: before)
}

// It fails if the pinned shops can't all have their days. `shops` has those that were there
// `before`, as the file has changed them, and then its new ones.
pub fn after_file_with_pins(shops: [Shop], work: WorkWeek, before: [Shop]) -> List<Shop> {
  proved require is_plan(before, work)
    and shops.size >= before.size
    and shops.all_distinct(shop => shop.id)
    and all_ask_no_more(shops, before)
  claim if succeeds {
    is_plan(result, work)
      and differ_only_in_days(result, shops)
      and pins_hold(result)
      and every at, was in before {
        if was.first_day is not none and (shops[at] == was or only_asks_for_pins(shops, before)) {
          result[at].first_day is not none
        }
      }
  }

  if with_days_kept(shops, before) is some(kept) { return after_pinning(kept, work) }
  check_pinned_days(shops, work)
  proof asking_no_more_still_fits(shops, before, work)
  var placed: List<Shop> = shops
  if not shops.all(shop => shop.has_its_pin()) {
    placed = with_room_for_pins(shops, work, before: before)
  }

  proof pins_that_hold_fit_alone(placed, work)
  after_many_changes(placed, work, before: before)
}

// `work` leaves each day more or less time than the shops were planned for.
pub fn after_new_lunch(shops: [Shop], work: WorkWeek) -> List<Shop> {
  proved require pins_hold(shops) and have_allowed_days(shops, work) and pins_fit(shops, work)
  claim is_plan(result, work) and differ_only_in_days(result, shops) and pins_hold(result)
  claim if fits(shops, work) { moves_nobody(result, shops) }

  if overlong_day(shops, work) is none {
    return moving_nobody(shops, work, planner.make_room_for_lunch)
  }

  checked_for_pins(plan_by(shops, work, planner.make_room_for_lunch).planned_shops(), shops, work)
}

pub fn afresh(shops: [Shop], work: WorkWeek) -> List<Shop> {
  claim is_plan(result, work) and differ_only_in_days(result, shops)
  claim if pins_fit(shops, work) { pins_hold(result) }

  checked_for_pins(plan_by(shops, work, planner.replan).planned_shops(), shops, work)
}

// The rest are the steps that those take.

// Each unpinned shop with the day that it had, or none if any of them asks for something new.
fn with_days_kept(shops: [Shop], before: [Shop]) -> List<Shop>? {
  claim (result is not none) == only_asks_for_pins(shops, before)
  claim if result is some(kept) {
    differ_only_in_days(kept, shops) and every at, was in before[..min(before.size, shops.size)] {
      shops[at].is_pinned() or kept[at].first_day == was.first_day
    }
  }

  var kept: List<Shop> = copy shops
  for at, shop in shops {
    if shop.is_pinned() { continue }
    if before.get(at) is some(was) {
      if not corrects(shop, was) { return none }
      kept[at].first_day = was.first_day
    } else if shop.frequency != :unranked {
      return none
    }
  }

  kept
}

// Gives the pinned shops their days, and others new ones to make room, or else fails. Those that
// had no day `before` the change are left for later.
fn with_room_for_pins(shops: [Shop], work: WorkWeek, before: [Shop]) -> List<Shop> {
  proved require pins_are_allowed(shops, work)
  claim if succeeds {
    fits(result, work)
      and differ_only_in_days(result, shops)
      and pins_hold(result)
      and every at, shop in shops {
        allowed(shop, shop.first_day, work) is none
          or allowed(shop, result[at].first_day, work) is not none
      }
  }

  check_room(pins_alone(shops), shops, work)
  order = as_entered(shops)
  found = planner.make_room_for_pins(order.map(at => shops[at]), work, before)
  var days: List<Day?> = List.filled(shops.size, none)
  for rank, at in order { days[at] = found[rank].first_day }

  // Whatever the planner says, each pin stands, and a shop that it has dropped stays where it was.
  proposal = List.filled_by(shops.size, at => {
    shop = shops[at]
    if shop.is_pinned() { return Shop { ..shop, first_day: shop.pinned_to } }
    if allowed(shop, days[at], work) is some(day) { return Shop { ..shop, first_day: day } }
    Shop { ..shop, first_day: allowed(shop, shop.first_day, work) }
  })

  check_room(proposal, shops, work)
  proposal
}

fn allowed(shop: Shop, day: Day?, work: WorkWeek) -> Day? {
  if work.can_start(shop, try day) { day } else { none }
}

// Takes the plan if it only books shops that had no day. If it moves anyone, it's turned down.
fn moving_nobody(
  shops: [Shop],
  work: WorkWeek,
  plan: fn([Shop], WorkWeek) -> Calendar,
) -> List<Shop> {
  proved require fits(shops, work)
  claim is_plan(result, work) and differ_only_in_days(result, shops)
  claim every at, shop in shops {
    if shop.first_day is some(first) and work.can_start(shop, first) {
      result[at].first_day == first
    }
  }

  found = plan_by(shops, work, plan).planned_shops()
  if keeps_every_day(found, shops) { found } else { Calendar(shops, work).planned_shops() }
}

fn keeps_every_day(now: [Shop], was: [Shop]) -> Bool {
  require now.size == was.size
  claim result == moves_nobody(now, was)

  for at, shop in was {
    if shop.first_day is not none and now[at].first_day != shop.first_day { return false }
  }

  true
}

// If the planner has dropped a pinned shop, its plan is turned down.
fn checked_for_pins(found: [Shop], shops: [Shop], work: WorkWeek) -> List<Shop> {
  proved require is_plan(found, work) and differ_only_in_days(found, shops)
  claim is_plan(result, work) and differ_only_in_days(result, shops)
  claim if pins_fit(shops, work) { pins_hold(result) }

  if found.all(shop => shop.has_its_pin()) { return found }
  Calendar(pins_alone(shops), work).planned_shops()
}

// If the planner has dropped a shop, its plan is turned down, and everyone keeps their day.
fn checked_repair(take found: Calendar, shops: [Shop]) -> Calendar {
  spec work = (old found).work
  proved require is_plan(found.as_plan(), found.work) and differ_only_in_days(found.shops, shops)
  claim result.work == work and differ_only_in_days(result.shops, shops)
  claim is_plan(result.as_plan(), work)
  claim if fits(shops, work) { drops_nobody(result.as_plan(), shops, work) }
  claim if drops_nobody((old found).as_plan(), shops, work) { identical(result, old found) }

  for at, shop in shops {
    first = shop.first_day else continue
    if found.work.can_start(shop, first) and found.first_days[at] is none {
      return Calendar(shops, found.work)
    }
  }

  found
}

fn plan_by(shops: [Shop], work: WorkWeek, plan: fn([Shop], WorkWeek) -> Calendar) -> Calendar {
  claim result.work == work and differ_only_in_days(result.shops, shops)
  claim is_plan(result.as_plan(), work)

  order = as_entered(shops)
  found = plan(order.map(at => shops[at]), work)
  var proposal: List<Shop> = copy shops
  for rank, at in order { proposal[at].first_day = found.first_days[rank] }

  Calendar(proposal, work)
}

// The planner breaks ties by the order of its shops, so it gets them in the order that they were
// entered, which sorting and dragging don't change.
fn as_entered(shops: [Shop]) -> List<Int> {
  List.filled_by(shops.size, at => at).sorted_by(at => shops[at].id)
}
