// Runs the planner on a board's shops. Nothing is taken from it but days, and those are checked.
import ./calendar { Calendar }
import ./plan { fits, is_plan }
import ./planner
import ./shop { Shop }
import ./work_week { WorkWeek }

// They're the same shops in the same order.
pub spec fn differ_only_in_days(now: [Shop], was: [Shop]) -> Bool {
  now.size == was.size
    and every at, shop in was { now[at] == Shop { ..shop, first_day: now[at].first_day } }
}

// Every shop that had a day on which it may start still has a day.
pub spec fn drops_nobody(now: [Shop], was: [Shop], work: WorkWeek) -> Bool {
  now.size == was.size and every at, shop in was {
    if shop.first_day is some(first) and work.can_start(shop, first) {
      now[at].first_day is not none
    }
  }
}

// Some shop that had no day has one.
pub spec fn books_somebody(now: [Shop], was: [Shop]) -> Bool {
  now.size == was.size
    and any at, shop in was { shop.first_day is none and now[at].first_day is not none }
}

pub fn replanned(shops: [Shop], work: WorkWeek) -> List<Shop> {
  claim is_plan(result, work) and differ_only_in_days(result, shops)

  plan_by(shops, work, planner.replan).planned_shops()
}

// `before` has the shops before the change.
pub fn repaired(shops: [Shop], work: WorkWeek, before: [Shop] = []) -> List<Shop> {
  claim is_plan(result, work) and differ_only_in_days(result, shops)
  claim if fits(shops, work) { drops_nobody(result, shops, work) }

  found = plan_by(shops, work, (entered, week) => planner.repair(entered, week, before: before))
  checked_repair(found, shops).planned_shops()
}

// The shops stay as they are, unless there's a way to book more of them.
pub fn fitted_in(shops: [Shop], work: WorkWeek) -> List<Shop> {
  proved require is_plan(shops, work)
  claim is_plan(result, work) and differ_only_in_days(result, shops)
  claim drops_nobody(result, shops, work) and (result == shops or books_somebody(result, shops))

  found = checked_repair(plan_by(shops, work, planner.fit_in_the_rest), shops).planned_shops()
  for at, shop in shops {
    if shop.first_day is none and found[at].first_day is not none { return found }
  }

  shops
}

// If the planner has dropped a shop, its plan is turned down, and everyone keeps their day.
fn checked_repair(take found: Calendar, shops: [Shop]) -> Calendar {
  spec work = (old found).work
  proved require is_plan(found.as_plan(), found.work) and differ_only_in_days(found.shops, shops)
  claim result.work == work and differ_only_in_days(result.shops, shops)
  claim is_plan(result.as_plan(), work)
  claim if fits(shops, work) { drops_nobody(result.as_plan(), shops, work) }
  claim if drops_nobody((old found).as_plan(), shops, work) { identical(result, old found) }

  for at, shop in shops {
    first = shop.first_day else continue
    if found.work.can_start(shop, first) and found.first_days[at] is none {
      return Calendar(shops, found.work)
    }
  }

  found
}

// The planner breaks ties by the order of its shops, so it gets them in the order that they were
// entered, which sorting and dragging don't change.
fn plan_by(shops: [Shop], work: WorkWeek, plan: fn([Shop], WorkWeek) -> Calendar) -> Calendar {
  claim result.work == work and differ_only_in_days(result.shops, shops)
  claim is_plan(result.as_plan(), work)

  order = List.filled_by(shops.size, at => at).sorted_by(at => shops[at].id)
  found = plan(order.map(at => shops[at]), work)
  var proposal: List<Shop> = copy shops
  for rank, at in order { proposal[at].first_day = found.first_days[rank] }

  Calendar(proposal, work)
}
