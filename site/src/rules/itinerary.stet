// A day's stops in the order that they're made, a neighborhood at a time, and its lunch.
import ./calendar { Calendar, time_taken_is_time_for }
import ./cycle { Day }
import ./plan { one_more_call, order_takes_no_time, time_for }
import ./shop { Name, Shop }
import ./work_week { WorkWeek }

// Times are in minutes from the start of the day's work. `lunch` is when lunch begins, if it comes
// just before this call and any drive to it.
pub data Call { shop: Shop, arrives: Int, lunch: Int? }

// The drive to a neighborhood, and the calls that are made there.
pub data Leg { key neighborhood: Name, calls: List<Call> }

pub spec fn calls_in(legs: [Leg]) -> List<Call> { legs.flat_map(leg => leg.calls) }

// When the last of these calls is over.
spec fn end_of(calls: [Call]) -> Int {
  last = calls.last() else return 0
  last.arrives + last.shop.call_minutes
}

pub spec fn drive_to(calls: [Call], at: Int, work: WorkWeek) -> Int {
  require 0 <= at < calls.size

  is_there_already = at > 0 and calls[at - 1].shop.neighborhood == calls[at].shop.neighborhood
  if is_there_already { 0 } else { work.drive_minutes }
}

// Each call begins as the one before it ends, or after a drive if it's somewhere else. Lunch comes
// in between, for the first call that would otherwise end after it's due.
spec fn follow_on(calls: [Call], work: WorkWeek, lunch_due: Int) -> Bool {
  every at, call in calls {
    (free, drive) = (end_of(calls[..at]), drive_to(calls, at, work))
    if work.lunch_minutes() > 0 and free <= lunch_due < free + drive + call.shop.call_minutes {
      call.lunch == free and call.arrives == free + work.lunch_minutes() + drive
    } else {
      call.lunch is none and call.arrives == free + drive
    }
  }
}

// Whatever comes before a call's lunch and drive is over by then.
pub proof fn calls_are_in_order(calls: [Call], work: WorkWeek, lunch_due: Int) {
  require follow_on(calls, work, lunch_due)
  claim every later in 0..=calls.size {
    0 <= end_of(calls[..later]) and every call in calls[..later] {
      call.arrives + call.shop.call_minutes <= end_of(calls[..later])
    }
  }

  if calls.size > 0 { calls_are_in_order(calls[..calls.size - 1], work, lunch_due) }
}

// Whether a day whose visits and drives take this long has a lunch.
spec fn has_lunch(route: Int, work: WorkWeek, lunch_due: Int) -> Bool {
  work.lunch_minutes() > 0 and 0 <= lunch_due < route
}

pub spec fn with_lunch(route: Int, work: WorkWeek, lunch_due: Int) -> Int {
  if has_lunch(route, work, lunch_due) { route + work.lunch_minutes() } else { route }
}

// Each neighborhood has one leg, with its own shops and no others.
spec fn are_neighborhoods(legs: [Leg]) -> Bool {
  legs.all_distinct(leg => leg.neighborhood) and every leg in legs {
    leg.calls.size > 0 and every call in leg.calls { call.shop.neighborhood == leg.neighborhood }
  }
}

// Neighborhoods and their shops go by name, so that the order is the same from week to week.
pub fn legs_of(calendar: Calendar, day: Day, lunch_due: Int) -> List<Leg> {
  spec round = calendar.rounds[day]
  spec due = round.stops.map(at => calendar.shops[at])
  claim is_permutation(calls_in(result).map(call => call.shop), due)
  claim are_neighborhoods(result) and follow_on(calls_in(result), calendar.work, lunch_due)
  claim end_of(calls_in(result))
    == with_lunch(round.minutes, calendar.work, lunch_due)
    <= calendar.work.day_minutes

  claim calls_in(result).any(call => call.lunch is not none)
    == has_lunch(round.minutes, calendar.work, lunch_due)

  stops = calendar.rounds[day].stops.map(at => calendar.shops[at])
  shops = stops.sorted_by(shop => (shop.neighborhood, shop.name))
  prove every later in 1..shops.size {
    (shops[later - 1].neighborhood, shops[later - 1].name)
      <= (shops[later].neighborhood, shops[later].name)
  }

  prove every later in 1..shops.size { shops[later - 1].neighborhood <= shops[later].neighborhood }
  proof time_taken_is_time_for(round.stops, calendar.shops, calendar.shops, calendar.work)
  proof order_takes_no_time(shops, due, calendar.work)
  legs_for(shops, calendar.work, lunch_due)
}

// When the day's last call is over, or none if it has no calls.
pub fn finish_of(legs: [Leg]) -> Int? {
  claim if are_neighborhoods(legs) {
    result == if legs.is_empty() { none } else { some(end_of(calls_in(legs))) }
  }

  last = try (try legs.last()).calls.last()
  last.arrives + last.shop.call_minutes
}

fn legs_for(shops: [Shop], work: WorkWeek, lunch_due: Int) -> List<Leg> {
  proved require every later in 0..shops.size {
    every earlier in 0..later { shops[earlier].neighborhood <= shops[later].neighborhood }
  }

  claim calls_in(result).map(call => call.shop) == shops
  claim are_neighborhoods(result) and follow_on(calls_in(result), work, lunch_due)
  claim end_of(calls_in(result)) == with_lunch(time_for(shops, work), work, lunch_due)
  claim calls_in(result).any(call => call.lunch is not none)
    == has_lunch(time_for(shops, work), work, lunch_due)

  var legs = List<Leg>(), clock = 0
  for at, shop in shops {
    invariant calls_in(legs).map(call => call.shop) == shops[..at]
    invariant if at == 0 {
      legs.is_empty()
    } else {
      legs.size > 0 and legs[legs.size - 1].neighborhood == shops[at - 1].neighborhood
    }

    invariant every leg in legs { leg.neighborhood <= shops[at - 1].neighborhood }
    invariant are_neighborhoods(legs)
    invariant follow_on(calls_in(legs), work, lunch_due)
    invariant clock == end_of(calls_in(legs))
    invariant clock == with_lunch(time_for(shops[..at], work), work, lunch_due)
    invariant calls_in(legs).any(call => call.lunch is not none)
      == has_lunch(time_for(shops[..at], work), work, lunch_due)

    spec earlier = calls_in(legs)
    proof one_more_call(shops[..at], shop, work)
    prove shops[..at + 1] == shops[..at] + [shop]
    free = clock
    if legs.last()?.neighborhood != shop.neighborhood {
      legs.push(Leg { neighborhood: shop.neighborhood, calls: [] })
      clock += work.drive_minutes
    }

    var lunch: Int? = none
    if work.lunch_minutes() > 0 and free <= lunch_due < clock + shop.call_minutes {
      lunch = free
      clock += work.lunch_minutes()
    }

    prove calls_in(legs) == earlier
    legs[legs.size - 1].calls.push(Call { shop, arrives: clock, lunch })
    prove calls_in(legs) == earlier + [Call { shop, arrives: clock, lunch }]
    clock += shop.call_minutes
  }

  legs
}
