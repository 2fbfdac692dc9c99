// Judges whether pinned shops can have their days, and says why not.
import ./calendar { is_due }
import ./cycle { Day, day_title, weekday_of }
import ./plan { asking_no_more_takes_no_longer, due_on, fits, is_due_on, places_of, time_for }
import ./shop { Name, Shop }
import ./slot { pin_of }
import ./work_week { WorkWeek }

// `shop` is the one whose pin was turned down, if it's the fault of just one.
pub data PinRefusal { reason: Text, shop: Shop? = none }

pub spec fn pins_hold(shops: [Shop]) -> Bool {
  every shop in shops { shop.pinned_to is none or shop.first_day == shop.pinned_to }
}

// No pin is to a closed day, a day off, or days that aren't its column's.
pub spec fn pins_are_allowed(shops: [Shop], work: WorkWeek) -> Bool {
  every shop in shops {
    if shop.pinned_to is some(first) { work.can_start(shop, first) }
  }
}

// The pinned shops could have their days, if there were no others.
pub spec fn pins_fit(shops: [Shop], work: WorkWeek) -> Bool {
  pins_are_allowed(shops, work) and fits(pins_alone(shops), work)
}

// Each pinned shop has its days, and the others have none.
pub fn pins_alone(shops: [Shop]) -> List<Shop> {
  shops.map(shop => Shop { ..shop, first_day: shop.pinned_to })
}

// Each pinned shop has its days, and the others have theirs.
pub fn on_their_pins(shops: [Shop]) -> List<Shop> {
  shops.map(shop => if shop.is_pinned() {
    Shop { ..shop, first_day: shop.pinned_to }
  } else {
    shop
  })
}

pub proof fn pins_that_hold_fit_alone(shops: [Shop], work: WorkWeek) {
  claim if pins_hold(shops) and fits(shops, work) { fits(pins_alone(shops), work) }

  if not pins_hold(shops) or not fits(shops, work) { return }
  prove every day: Day {
    time_for(due_on(pins_alone(shops), day), work) <= work.route_minutes()
  } by {
    asking_no_more_takes_no_longer(pins_alone(shops), shops, work, day)
  }
}

// The first pinned shop that can't have its days, however much time there is.
pub fn misplaced(shops: [Shop], work: WorkWeek) -> Shop? {
  claim (result is none) == pins_are_allowed(shops, work)

  shops.first_where(shop => shop.pinned_to is some(first) and not work.can_start(shop, first))
}

// The first day that would run over, if every shop had the day that's proposed for it.
pub fn overlong_day(shops: [Shop], work: WorkWeek) -> Day? {
  claim (result is none) == fits(shops, work)
  claim if result is some(day) { time_for(due_on(shops, day), work) > work.route_minutes() }

  for day in 0..cycle.days {
    if minutes_on(day, shops, work) > work.route_minutes() { return day }
  }

  none
}

fn is_on(shop: Shop, day: Day) -> Bool {
  shop.first_day is some(first) and is_due(shop.frequency, first, day)
}

fn minutes_on(day: Day, shops: [Shop], work: WorkWeek) -> Int {
  claim result == time_for(due_on(shops, day), work)

  proof filter_same(shops, shop => is_on(shop, day), shop => is_due_on(shop, day))
  due = shops.filter(shop => is_on(shop, day))
  var places = List<Name>()
  for at, shop in due {
    invariant places == places_of(due[..at])

    if not places.has(shop.neighborhood) { places.push(shop.neighborhood) }
  }

  due.sum(shop => shop.call_minutes) + places.size * work.drive_minutes
}

pub fn check_pinned_days(shops: [Shop], work: WorkWeek) {
  claim succeeds == pins_are_allowed(shops, work)

  shop = misplaced(shops, work) else return
  weekday = weekday_of(shop.pinned_to else panic("it's pinned"))
  fail refusal_for(
    shop,
    if shop.closed.has(weekday) {
      "It's closed on {weekday.label}s."
    } else if not work.days.has(weekday) {
      "{weekday.label} isn't a working day."
    } else {
      "Its column doesn't have those days."
    },
  )
}

// Fails if a day of the proposal would run over, and blames a shop that's asking for that day.
pub fn check_room(proposal: [Shop], shops: [Shop], work: WorkWeek) {
  claim succeeds == fits(proposal, work)

  day = overlong_day(proposal, work) else return
  why = "{day_title(day)} would run over, and no way was found to make room."
  asking = pins_alone(shops.filter(shop => not shop.has_its_pin()))
  blamed = asking.last_where(shop => is_on(shop, day)) else fail PinRefusal { reason: why }
  fail refusal_for(blamed, why)
}

fn refusal_for(shop: Shop, why: Str) -> PinRefusal {
  days = pin_of(shop) else panic("it's pinned")
  PinRefusal { reason: "{shop.name} can't be pinned to “{days.label()}”. {why}", shop }
}

// Fails unless the pinned shops alone would fit these hours.
pub fn check_hours(shops: [Shop], work: WorkWeek) {
  claim succeeds == pins_fit(shops, work)

  alone = pins_alone(shops)
  if misplaced(shops, work)?.pinned_to is some(first) {
    weekday = weekday_of(first)
    pinned = shops.filter(shop => shop.pinned_to is some(day) and weekday_of(day) == weekday)
    fail PinRefusal {
      reason: "{weekday.label} can't be a day off, since it has pinned shops: {names_of(pinned)}.",
    }
  }

  if overlong_day(alone, work) is some(day) {
    pinned = alone.filter(shop => is_on(shop, day))
    fail PinRefusal {
      reason: "{day_title(day)} would run over with just its pinned shops: {names_of(pinned)}.",
    }
  }
}

// The shops that have lost their pins by changing their columns.
pub fn unpinned_by_column(now: [Shop], before: [Shop]) -> List<Shop> {
  columns = Map.of(before.filter(was => was.is_pinned()), was => (was.id, was.frequency))
  now.filter(
    shop => not shop.is_pinned() and columns.get(shop.id) is some(was) and was != shop.frequency
  )
}

pub fn names_of(shops: [Shop]) -> Text { shops.map(shop => shop.name).sorted().join(", ") }
