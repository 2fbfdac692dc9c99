// The four-week calendar. The planner only proposes days, and this file decides, so that no fault
// in the planner and nothing in saved data can break its rules. promises.stet states them.
import ./cycle { Day, Frequency }
import ./plan {
  asking_no_more_takes_no_longer, could_join, due_on, fits, is_due_on, is_plan, one_more_call,
  order_takes_no_time, time_for,
}
import ./shop { Shop }
import ./work_week { WorkWeek }

part proofs/calendar

// One day's work. Each stop is a shop's position in the calendar's list.
pub data Round { stops: List<Size> = [], minutes: Int = 0 }

// The time that a day's stops take: every call, and one drive to each neighborhood.
pub spec fn time_taken(stops: [Size], shops: [Shop], work: WorkWeek) -> Int {
  require every at in stops { at < shops.size }

  last = stops.last() else return 0
  earlier = stops[..stops.size - 1]
  is_there_already = earlier.any(at => shops[at].neighborhood == shops[last].neighborhood)
  drive = if is_there_already { 0 } else { work.drive_minutes }
  time_taken(earlier, shops, work) + drive + shops[last].call_minutes
}

pub fn is_due(frequency: Frequency, first: Day, day: Day) -> Bool {
  match frequency {
    :weekly => day % 7 == first
    :fortnightly => day % 14 == first
    :monthly => day == first
    :unranked => false
  }
}

pub type Calendar {
  pub readonly shops: List<Shop>,
  pub readonly work: WorkWeek,
  // The day of each shop's first visit, or none if it has no visits.
  pub readonly first_days: List<Day?>,
  pub readonly rounds: List<Round>,
}
  claim @first_days.size == @shops.size and @rounds.size == cycle.days
  claim every at in 0..@shops.size {
    if @first_days[at] is some(first) { @work.can_start(@shops[at], first) }
  }
  claim every day in 0..cycle.days {
    every at in 0..@shops.size {
      @rounds[day].stops.count(stop => stop == at)
        == if @first_days[at] is some(first) and is_due(@shops[at].frequency, first, day) {
          1
        } else {
          0
        }
    }
  }
  claim every round in @rounds {
    every at in round.stops { at < @shops.size }
  }
  claim every round in @rounds { round.minutes == time_taken(round.stops, @shops, @work) }
  claim every round in @rounds { round.minutes <= @work.route_minutes() }

// Gives each shop the day that's proposed for it if that keeps the rules, and then gives each of
// the others the first day that does.
pub fn Calendar.new(shops: [Shop], work: WorkWeek) -> Calendar {
  claim result.shops == shops and result.work == work

  // A shop is only left out if there's no room for it anywhere.
  claim every at in 0..shops.size { result.is_settled(at) }
  claim is_plan(result.as_plan(), work)

  // Proposals that fit together are all taken, and a whole plan comes back just as it was.
  claim if fits(shops, work) { result.takes_proposals(shops.size) }
  claim if is_plan(shops, work) { result.as_plan() == shops }

  var calendar = Calendar {
    shops,
    work,
    first_days: List.filled(shops.size, none),
    rounds: List.filled(cycle.days, Round {}),
  }

  for at, shop in shops {
    invariant every later in at..shops.size { calendar.first_days[later] is none }
    invariant if fits(shops, work) { calendar.takes_proposals(at) }

    prove if fits(shops, work) and shop.first_day is some(first) and work.can_start(shop, first) {
      calendar.has_room(shop, first)
    } by {
      if shop.first_day is some(first) { calendar.has_room_for_proposal(at, first) }
    }

    if shop.first_day is some(first) and calendar.has_room(shop, first) { calendar.book(at, first) }
  }

  // A whole plan is now booked, and has no room for anyone else, so the next loop leaves it alone.
  prove if is_plan(shops, work) { calendar.as_plan() == shops }
  proof calendar.is_plan_once_settled()

  for at in 0..shops.size {
    invariant every earlier in 0..at { calendar.is_settled(earlier) }

    calendar.book_anywhere(at)
  }

  calendar
}

// Each shop with the day that it really has, or with none if it has no visits.
pub spec fn Calendar.as_plan(self) -> List<Shop> {
  claim result.size == @shops.size
  claim every at, shop in @shops { result[at] == Shop { ..shop, first_day: @first_days[at] } }

  range_list(0, @shops.size).map(at => Shop { ..@shops[at], first_day: @first_days[at] })
}

// These are what's saved. The calendar may have booked a shop that had no day proposed. Unless that
// day is saved, the next calendar gives it to whichever card comes first.
pub fn Calendar.planned_shops(self) -> List<Shop> {
  claim result == @as_plan()

  List.filled_by(@shops.size, at => Shop { ..@shops[at], first_day: @first_days[at] })
}

// Each of the first `count` shops has the day that's proposed for it, if it may start then.
pub spec fn Calendar.takes_proposals(self, count: Int) -> Bool {
  require count <= @shops.size

  every at in 0..count {
    if @shops[at].first_day is some(first) and @work.can_start(@shops[at], first) {
      @first_days[at] == first
    }
  }
}

// The shop has its visits, or there's no room for them.
spec fn Calendar.is_settled(self, at: Int) -> Bool {
  @first_days[at] is not none or every first: Day { not @has_room(@shops[at], first) }
}

// How long a day would be if it had this shop too.
fn Calendar.minutes_with(self, day: Day, shop: Shop) -> Int {
  round = @rounds[day]
  is_near = round.stops.any(at => @shops[at].neighborhood == shop.neighborhood)
  round.minutes + shop.call_minutes + if is_near { 0 } else { @work.drive_minutes }
}

pub fn Calendar.has_room(self, shop: Shop, first: Day) -> Bool {
  claim result
    == (@work.can_start(shop, first) and every day: Day {
      if is_due(shop.frequency, first, day) { @minutes_with(day, shop) <= @work.route_minutes() }
    })

  if not @work.can_start(shop, first) { return false }
  for day in 0..cycle.days {
    if not is_due(shop.frequency, first, day) { continue }

    // On a full day, that's quicker than looking for a neighbor.
    if @rounds[day].minutes + shop.call_minutes > @work.route_minutes() { return false }
    if @minutes_with(day, shop) > @work.route_minutes() { return false }
  }

  true
}

fn Calendar.book_anywhere(edit self, at: Size) {
  require at < @shops.size
  claim @shops == old @shops and @work == old @work and @is_settled(at)
  claim if (old self).is_settled(at) { identical(self, old self) }
  claim every other in 0..@shops.size {
    other == at or @first_days[other] == old @first_days[other]
  }

  claim every other in 0..@shops.size {
    if (old self).is_settled(other) { @is_settled(other) }
  }

  if @first_days[at] is not none { return }
  for first in 0..cycle.days {
    if @has_room(@shops[at], first) { return @book(at, first) }
  }
}

// Books all of a shop's visits.
fn Calendar.book(edit self, at: Size, first: Day) {
  proved require at < @shops.size and @first_days[at] is none and @has_room(@shops[at], first)
  claim @shops == old @shops and @work == old @work and @first_days[at] == first
  claim every other in 0..@shops.size {
    other == at or @first_days[other] == old @first_days[other]
  }

  claim every day: Day {
    every shop in @shops {
      @minutes_with(day, shop) >= (old self).minutes_with(day, shop)
    }
  }

  shop = @shops[at]
  lengths = List.filled_by(cycle.days, day => {
    if is_due(shop.frequency, first, day) { some(@minutes_with(day, shop)) } else { none }
  })

  for day, length in lengths {
    invariant @rounds.size == cycle.days and every other in 0..cycle.days {
      was = (old @rounds)[other]
      @rounds[other]
        == if other < day and lengths[other] is some(minutes) {
          Round { stops: was.stops + [at], minutes }
        } else {
          was
        }
    }

    @rounds[day].minutes = length else continue
    @rounds[day].stops.push(at)
  }

  @first_days[at] = first
}

// The shops that are in a column, but that there was no room for.
pub fn Calendar.left_out(self) -> List<Shop> {
  claim every at, shop in @shops {
    if shop.frequency != :unranked and @first_days[at] is none { result.has(shop) }
  }

  claim result
    == range_list(0, @shops.size)
      .filter(at => @shops[at].frequency != :unranked and @first_days[at] is none)
      .map(at => @shops[at])

  var found = List<Shop>()
  for at, shop in @shops {
    if shop.frequency != :unranked and @first_days[at] is none { found.push(shop) }
  }

  found
}

// The units that a shop loses in a cycle, with the visits that it really gets.
pub fn Calendar.lost_units_at(self, at: Size) -> Int {
  require at < @shops.size

  shop = @shops[at]
  if @first_days[at] is none { shop.demand() } else { shop.lost_units(shop.frequency) }
}

// Claims use this for `lost_units`, since it can't overflow.
pub spec fn Calendar.total_loss(self) -> Int {
  range_list(0, @shops.size).sum(at => @lost_units_at(at))
}

pub fn Calendar.lost_units(self) -> Int {
  claim result == @total_loss()

  var total = 0
  for at in 0..@shops.size { total += @lost_units_at(at) }

  total
}

pub fn Calendar.minutes(self) -> Int {
  claim result == @rounds.sum(round => time_taken(round.stops, @shops, @work))

  @rounds.sum(round => round.minutes)
}
