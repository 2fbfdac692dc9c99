// What it means for a list of shops to hold a whole plan in their own `first_day`s. Nothing here
// depends on the list's order, so a plan gives the same calendar however the cards are sorted.
import ./calendar { is_due }
import ./cycle { Day, Weekday }
import ./shop { Name, Shop }
import ./work_week { WorkWeek }

// Each of these shops' neighborhoods, once.
pub spec fn places_of(shops: [Shop]) -> List<Name> {
  claim result.all_distinct(name => name)
  claim every shop in shops { result.has(shop.neighborhood) }
  claim every name in result {
    any shop in shops { shop.neighborhood == name }
  }

  last = shops.last() else return []
  earlier = places_of(shops[..shops.size - 1])
  if earlier.has(last.neighborhood) { earlier } else { earlier + [last.neighborhood] }
}

// The time that it takes to see these shops in one day.
pub spec fn time_for(shops: [Shop], work: WorkWeek) -> Int {
  shops.sum(shop => shop.call_minutes) + places_of(shops).size * work.drive_minutes
}

pub spec fn is_due_on(shop: Shop, day: Day) -> Bool {
  shop.first_day is some(first) and is_due(shop.frequency, first, day)
}

pub spec fn due_on(shops: [Shop], day: Day) -> List<Shop> {
  shops.filter(shop => is_due_on(shop, day))
}

// No day would be too long if every shop had the day that's proposed for it.
pub spec fn fits(shops: [Shop], work: WorkWeek) -> Bool {
  every day: Day { time_for(due_on(shops, day), work) <= work.route_minutes() }
}

// No shop's day is a closed day, a day off, or one that its column or its pin rules out.
pub spec fn have_allowed_days(shops: [Shop], work: WorkWeek) -> Bool {
  every shop in shops {
    if shop.first_day is some(first) { work.can_start(shop, first) }
  }
}

pub spec fn could_join(shop: Shop, first: Day, shops: [Shop], work: WorkWeek) -> Bool {
  work.can_start(shop, first) and every day: Day {
    if is_due(shop.frequency, first, day) {
      time_for(due_on(shops, day) + [shop], work) <= work.route_minutes()
    }
  }
}

// The days keep every rule, and no shop that lacks one could have one.
pub spec fn is_plan(shops: [Shop], work: WorkWeek) -> Bool {
  fits(shops, work) and every shop in shops {
    match shop.first_day {
      some(first) => work.can_start(shop, first)
      none => every first: Day { not could_join(shop, first, shops, work) }
    }
  }
}

pub proof fn a_plan_is_one_in_any_order(shops: [Shop], others: [Shop], work: WorkWeek) {
  require is_plan(shops, work) and is_permutation(others, shops)
  claim is_plan(others, work)

  prove every day: Day {
    time_for(due_on(others, day), work) == time_for(due_on(shops, day), work) and every shop: Shop {
      time_for(due_on(others, day) + [shop], work) == time_for(due_on(shops, day) + [shop], work)
    }
  } by {
    order_takes_no_time(due_on(others, day), due_on(shops, day), work)
    prove every shop: Shop {
      time_for(due_on(others, day) + [shop], work) == time_for(due_on(shops, day) + [shop], work)
    } by {
      order_takes_no_time(due_on(others, day) + [shop], due_on(shops, day) + [shop], work)
    }
  }

  permutation_has_same_items(others, shops)
}

pub spec fn ranked_in(shops: [Shop]) -> List<Shop> {
  shops.filter(shop => shop.frequency != :unranked)
}

pub proof fn a_plan_is_one_with_any_unranked_shops(now: [Shop], was: [Shop], work: WorkWeek) {
  require is_plan(was, work) and ranked_in(now) == ranked_in(was)
  require every shop in now { shop.frequency != :unranked or shop.first_day is none }
  claim is_plan(now, work)

  prove every day: Day { due_on(now, day) == due_on(was, day) } by {
    only_ranked_shops_are_due(now, day)
    only_ranked_shops_are_due(was, day)
  }
}

proof fn only_ranked_shops_are_due(shops: [Shop], day: Day) {
  claim due_on(ranked_in(shops), day) == due_on(shops, day)

  if shops.size > 0 { only_ranked_shops_are_due(shops[..shops.size - 1], day) }
}

// They have the same days and columns. The ranked ones ask for the same visits and have the same
// neighbors, whatever the shops and their neighborhoods are called.
pub spec fn are_alike(now: [Shop], was: [Shop]) -> Bool {
  now.size == was.size and every at, shop in was {
    now[at].first_day == shop.first_day
      and now[at].frequency == shop.frequency
      and now[at].has_its_pin()
      and shop.has_its_pin()
      and if shop.frequency != :unranked {
        now[at].call_minutes == shop.call_minutes
          and (every day: Weekday { now[at].closed.has(day) == shop.closed.has(day) })
          and every other in 0..was.size {
            was[other].frequency == :unranked
              or (now[other].neighborhood == now[at].neighborhood)
                == (was[other].neighborhood == shop.neighborhood)
          }
      }
  }
}

pub proof fn a_plan_is_one_by_any_names(now: [Shop], was: [Shop], work: WorkWeek) {
  require is_plan(was, work)
  claim if are_alike(now, was) { is_plan(now, work) }

  if not are_alike(now, was) { return }
  prove every day: Day {
    time_for(due_on(now, day), work) == time_for(due_on(was, day), work)
  } by {
    names_take_no_time(now, was, work, day)
  }

  prove every at in 0..was.size {
    every day: Day {
      was[at].frequency == :unranked
        or time_for(due_on(now, day) + [now[at]], work)
          == time_for(due_on(was, day) + [was[at]], work)
    }
  } by {
    one_more_call(due_on(now, day), now[at], work)
    one_more_call(due_on(was, day), was[at], work)
  }
}

proof fn names_take_no_time(now: [Shop], was: [Shop], work: WorkWeek, day: Day) {
  require are_alike(now, was)
  claim time_for(due_on(now, day), work) == time_for(due_on(was, day), work)

  if was.is_empty() { return }
  spec last = was.size - 1
  names_take_no_time(now[..last], was[..last], work, day)
  if not is_due_on(was[last], day) { return }
  prove due_on(now, day) == due_on(now[..last], day) + [now[last]]
  prove due_on(was, day) == due_on(was[..last], day) + [was[last]]
  prove due_on(now[..last], day).any(other => other.neighborhood == now[last].neighborhood)
    == due_on(was[..last], day).any(other => other.neighborhood == was[last].neighborhood)
  one_more_call(due_on(now[..last], day), now[last], work)
  one_more_call(due_on(was[..last], day), was[last], work)
}

pub proof fn less_work_takes_no_longer(less: [Shop], more: [Shop], work: WorkWeek) {
  require less.sum(shop => shop.call_minutes) <= more.sum(shop => shop.call_minutes)
  require every shop in less {
    any other in more { other.neighborhood == shop.neighborhood }
  }

  claim time_for(less, work) <= time_for(more, work)

  pigeonhole(places_of(less), name => name, places_of(more))
}

pub proof fn order_takes_no_time(shops: [Shop], others: [Shop], work: WorkWeek) {
  require is_permutation(shops, others)
  claim time_for(shops, work) == time_for(others, work)

  less_work_takes_no_longer(shops, others, work)
  less_work_takes_no_longer(others, shops, work)
}

pub proof fn one_more_call(shops: [Shop], shop: Shop, work: WorkWeek) {
  spec is_near = shops.any(other => other.neighborhood == shop.neighborhood)
  claim time_for(shops + [shop], work)
    == time_for(shops, work) + shop.call_minutes + if is_near { 0 } else { work.drive_minutes }
}

// The shop has no day, or else has the one that it had, and takes no longer there.
pub spec fn asks_no_more(now: Shop, was: Shop) -> Bool {
  now.first_day is none
    or now.first_day == was.first_day
      and now.frequency == was.frequency
      and now.neighborhood == was.neighborhood
      and now.call_minutes <= was.call_minutes
}

pub proof fn asking_no_more_takes_no_longer(now: [Shop], was: [Shop], work: WorkWeek, day: Day) {
  require now.size == was.size and every at in 0..now.size { asks_no_more(now[at], was[at]) }
  claim time_for(due_on(now, day), work) <= time_for(due_on(was, day), work)

  asking_no_more_is_less_work(now, was, day)
  less_work_takes_no_longer(due_on(now, day), due_on(was, day), work)
}

proof fn asking_no_more_is_less_work(now: [Shop], was: [Shop], day: Day) {
  require now.size == was.size and every at in 0..now.size { asks_no_more(now[at], was[at]) }
  claim due_on(now, day).sum(shop => shop.call_minutes)
    <= due_on(was, day).sum(shop => shop.call_minutes)
  claim every shop in due_on(now, day) {
    any other in due_on(was, day) { other.neighborhood == shop.neighborhood }
  }

  if now.size > 0 {
    asking_no_more_is_less_work(now[..now.size - 1], was[..was.size - 1], day)
  }
}

// Each of these shops that has a day is one of those, and asks no more than it did there.
pub spec fn all_ask_no_more(now: [Shop], was: [Shop]) -> Bool {
  every shop in now {
    shop.first_day is none or any other in was { other.id == shop.id and asks_no_more(shop, other) }
  }
}

// So shops can be added with no day, removed, reordered or shortened, and the rest still fit.
pub proof fn asking_no_more_still_fits(now: [Shop], was: [Shop], work: WorkWeek) {
  require fits(was, work) and now.all_distinct(shop => shop.id) and all_ask_no_more(now, was)
  claim fits(now, work)

  prove every day: Day { time_for(due_on(now, day), work) <= work.route_minutes() } by {
    calls_take_no_longer(now, was, day)
    calls_are_those_due(now, day)
    calls_are_those_due(was, day)  // The calls are compared on both sides.
    no_drive_is_new(now, was, day)
    less_work_takes_no_longer(due_on(now, day), due_on(was, day), work)
  }
}

spec fn call_on(shop: Shop, day: Day) -> Int {
  if is_due_on(shop, day) { Int(shop.call_minutes) } else { 0 }
}

proof fn calls_are_those_due(shops: [Shop], day: Day) {
  claim due_on(shops, day).sum(shop => shop.call_minutes) == shops.sum(shop => call_on(shop, day))
}

proof fn no_drive_is_new(now: [Shop], was: [Shop], day: Day) {
  require all_ask_no_more(now, was)
  claim every shop in due_on(now, day) {
    any other in due_on(was, day) { other.neighborhood == shop.neighborhood }
  }
}

proof fn calls_take_no_longer(now: [Shop], was: [Shop], day: Day) {
  require now.all_distinct(shop => shop.id) and all_ask_no_more(now, was)
  claim now.sum(shop => call_on(shop, day)) <= was.sum(shop => call_on(shop, day))

  last = now.last() else return
  earlier = now[..now.size - 1]
  match was.find_where(other => other.id == last.id and asks_no_more(last, other)) {
    some(at) => calls_take_no_longer(earlier, was.without(at), day)
    none => calls_take_no_longer(earlier, was, day)
  }
}
