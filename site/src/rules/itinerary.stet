// A day's stops in the order that they're made, a neighborhood at a time.
import ./calendar { Calendar, time_taken_is_time_for }
import ./cycle { Day }
import ./plan { one_more_call, order_takes_no_time, time_for }
import ./shop { Name, Shop }
import ./work_week { WorkWeek }

// `arrives` is in minutes from the start of the day's work.
pub data Call { shop: Shop, arrives: Int }

// The drive to a neighborhood, and the calls that are made there.
pub data Leg { key neighborhood: Name, calls: List<Call> }

spec fn calls_in(legs: [Leg]) -> List<Call> { legs.flat_map(leg => leg.calls) }

// When the last of these calls is over.
spec fn end_of(calls: [Call]) -> Int {
  last = calls.last() else return 0
  last.arrives + last.shop.call_minutes
}

// Each call begins as the one before it ends, or after a drive if it's somewhere else.
spec fn follow_on(calls: [Call], drive_minutes: Int) -> Bool {
  every at, call in calls {
    is_there_already = at > 0 and calls[at - 1].shop.neighborhood == call.shop.neighborhood
    call.arrives == end_of(calls[..at]) + if is_there_already { 0 } else { drive_minutes }
  }
}

// Each neighborhood has one leg, with its own shops and no others.
spec fn are_neighborhoods(legs: [Leg]) -> Bool {
  legs.all_distinct(leg => leg.neighborhood) and every leg in legs {
    leg.calls.size > 0 and every call in leg.calls { call.shop.neighborhood == leg.neighborhood }
  }
}

// Neighborhoods and their shops go by name, so that the order is the same from week to week.
pub fn legs_of(calendar: Calendar, day: Day) -> List<Leg> {
  spec round = calendar.rounds[day]
  spec due = round.stops.map(at => calendar.shops[at])
  claim is_permutation(calls_in(result).map(call => call.shop), due)
  claim are_neighborhoods(result) and follow_on(calls_in(result), calendar.work.drive_minutes)
  claim end_of(calls_in(result)) == round.minutes <= calendar.work.route_minutes()

  stops = calendar.rounds[day].stops.map(at => calendar.shops[at])
  shops = stops.sorted_by(shop => (shop.neighborhood, shop.name))
  prove every later in 1..shops.size {
    (shops[later - 1].neighborhood, shops[later - 1].name)
      <= (shops[later].neighborhood, shops[later].name)
  }

  prove every later in 1..shops.size { shops[later - 1].neighborhood <= shops[later].neighborhood }
  proof time_taken_is_time_for(round.stops, calendar.shops, calendar.shops, calendar.work)
  proof order_takes_no_time(shops, due, calendar.work)
  legs_for(shops, calendar.work)
}

fn legs_for(shops: [Shop], work: WorkWeek) -> List<Leg> {
  proved require every later in 0..shops.size {
    every earlier in 0..later { shops[earlier].neighborhood <= shops[later].neighborhood }
  }

  claim calls_in(result).map(call => call.shop) == shops
  claim are_neighborhoods(result) and follow_on(calls_in(result), work.drive_minutes)
  claim end_of(calls_in(result)) == time_for(shops, work)

  var legs = List<Leg>(), clock = 0
  for at, shop in shops {
    invariant calls_in(legs).map(call => call.shop) == shops[..at]
    invariant if at == 0 {
      legs.is_empty()
    } else {
      legs.size > 0 and legs[legs.size - 1].neighborhood == shops[at - 1].neighborhood
    }

    invariant every leg in legs { leg.neighborhood <= shops[at - 1].neighborhood }
    invariant are_neighborhoods(legs)
    invariant follow_on(calls_in(legs), work.drive_minutes)
    invariant clock == end_of(calls_in(legs))
    invariant clock == time_for(shops[..at], work)

    spec earlier = calls_in(legs)
    proof one_more_call(shops[..at], shop, work)
    prove shops[..at + 1] == shops[..at] + [shop]
    if legs.last()?.neighborhood != shop.neighborhood {
      legs.push(Leg { neighborhood: shop.neighborhood, calls: [] })
      clock += work.drive_minutes
    }

    prove calls_in(legs) == earlier
    legs[legs.size - 1].calls.push(Call { shop, arrives: clock })
    prove calls_in(legs) == earlier + [Call { shop, arrives: clock }]
    clock += shop.call_minutes
  }

  legs
}
