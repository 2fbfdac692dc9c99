// What the page promises of every calendar, in terms of the stops that it lists for each day.
import ./calendar { Calendar, time_taken }
import ./cycle { Day, weekday_of }
import ./itinerary { calls_are_in_order, calls_in, drive_to, legs_of, with_lunch }
import ./plan { a_plan_is_one_in_any_order }
import ./settings { Settings, usual_lunch_by }
import ./shop { Shop }
import ./territory { Territory }
import ./work_week { WorkWeek }

spec fn stops_on(calendar: Calendar, at: Int, day: Int) -> Int {
  calendar.rounds[day].stops.count(stop => stop == at)
}

spec fn visits_in_week(calendar: Calendar, at: Int, week: Int) -> Int {
  require 0 <= week < 4

  [0, 1, 2, 3, 4, 5, 6].sum(weekday => stops_on(calendar, at, week * 7 + weekday))
}

spec fn visits(calendar: Calendar, at: Int) -> Int {
  [0, 1, 2, 3].sum(week => visits_in_week(calendar, at, week))
}

pub proof fn gets_its_visits_or_is_listed(calendar: Calendar, at: Size) {
  require at < calendar.shops.size

  spec shop = calendar.shops[at]
  spec wanted = match shop.frequency {
    :weekly => 4
    :fortnightly => 2
    :monthly => 1
    :unranked => 0
  }

  claim visits(calendar, at) == wanted
    or visits(calendar, at) == 0 and calendar.left_out().has(shop)
}

// The list has nobody else, and nobody twice.
pub proof fn lists_just_the_ranked_shops_with_no_visits(calendar: Calendar) {
  claim calendar.left_out()
    == range_list(0, calendar.shops.size)
      .filter(at => calendar.shops[at].frequency != :unranked and visits(calendar, at) == 0)
      .map(at => calendar.shops[at])

  prove every at in 0..calendar.shops.size {
    (visits(calendar, at) == 0) == (calendar.first_days[at] is none)
  } by {
    only_a_booked_shop_has_visits(calendar, at)
  }
}

// Each visit that a shop really gets sells one shelf at most, and the rest of its demand is lost.
pub proof fn losses_follow_the_real_visits(calendar: Calendar, at: Size) {
  require at < calendar.shops.size

  spec shop = calendar.shops[at]
  claim calendar.lost_units_at(at)
    == max(0, 4 * shop.weekly_sales - visits(calendar, at) * shop.shelf)
}

// The calendar repeats, so this covers the gap from one cycle into the next too.
pub proof fn visits_are_evenly_spaced(calendar: Calendar, at: Size, day: Day) {
  require at < calendar.shops.size and stops_on(calendar, at, day) > 0

  spec gap = 28 / calendar.shops[at].frequency.visits
  claim stops_on(calendar, at, (day + gap) % 28) == 1
  claim every later in 1..gap { stops_on(calendar, at, (day + later) % 28) == 0 }
}

pub proof fn never_calls_on_a_closed_day_or_a_day_off(calendar: Calendar, at: Size, day: Day) {
  require at < calendar.shops.size and stops_on(calendar, at, day) > 0
  claim not calendar.shops[at].closed.has(weekday_of(day))
  claim calendar.work.days.has(weekday_of(day))
}

// On any board, a pinned shop is a stop on each of its pinned days, and on no other.
pub proof fn a_pinned_shop_is_visited_on_just_its_days(territory: Territory, at: Size, day: Day) {
  require at < territory.shops.size

  spec shop = territory.shops[at]
  claim if shop.pinned_to is some(first) {
    shop.frequency != :unranked
      and first < 28 / shop.frequency.visits
      and stops_on(territory.calendar(), at, day)
        == Int(day % (28 / shop.frequency.visits) == first)
  }
}

pub proof fn no_day_exceeds_the_working_hours(calendar: Calendar, day: Day) {
  claim time_taken(calendar.rounds[day].stops, calendar.shops, calendar.work)
      + (calendar.work.lunch else 0)
    <= calendar.work.day_minutes
}

// The calendar keeps time for lunch on every day. That never turns down a day that would have
// ended in time, though a short day has no lunch.
pub proof fn a_route_fits_just_if_it_ends_in_time(settings: Settings, route: Int) {
  spec work = settings.work
  claim (route <= work.route_minutes())
    == (with_lunch(route, work, settings.lunch_due()) <= work.day_minutes)
}

// On any board's run sheet, a day has one lunch at most. It begins by "Lunch by", and overlaps no
// visit or drive.
pub proof fn lunch_is_on_time_and_clashes_with_nothing(territory: Territory, day: Day) {
  spec settings = territory.settings
  spec work = settings.work
  spec calls = calls_in(legs_of(territory.calendar(), day, settings.lunch_due()))
  claim every at, call in calls {
    if call.lunch is some(begins) {
      0 <= begins
        and settings.start_minute + begins <= (settings.lunch_by else usual_lunch_by)
        and every place, other in calls {
          (place == at or other.lunch is none)
            and (other.arrives + other.shop.call_minutes <= begins
              or begins + (work.lunch else 0) <= other.arrives - drive_to(calls, place, work))
        }
    }
  }

  calls_are_in_order(calls, work, settings.lunch_due())
}

// A day has a lunch just if one is set, and its visits and drives would run past "Lunch by".
pub proof fn a_long_day_has_its_lunch(territory: Territory, day: Day) {
  spec settings = territory.settings
  spec calendar = territory.calendar()
  spec calls = calls_in(legs_of(calendar, day, settings.lunch_due()))
  claim calls.any(call => call.lunch is not none)
    == ((settings.work.lunch else 0) > 0
      and settings.start_minute + calendar.rounds[day].minutes
        > (settings.lunch_by else usual_lunch_by))
}

// Whichever open working day its visits began on, one of them would make a day too long.
pub proof fn a_shop_is_only_left_out_for_want_of_room(
  shops: [Shop],
  work: WorkWeek,
  at: Size,
  first: Day,
) {
  require at < shops.size and shops[at].frequency != :unranked

  spec calendar = Calendar(shops, work)
  spec gap = 28 / shops[at].frequency.visits

  require first < gap
    and work.days.has(weekday_of(first))
    and not shops[at].closed.has(weekday_of(first))
    and (shops[at].pinned_to is none or shops[at].pinned_to == first)

  claim visits(calendar, at) > 0 or any day: Day {
    day % gap == first
      and time_taken(calendar.rounds[day].stops + [at], shops, work) + (work.lunch else 0)
        > work.day_minutes
  }

  if calendar.first_days[at] is not none {
    only_a_booked_shop_has_visits(calendar, at)
    return
  }

  prove not calendar.has_room(shops[at], first)
}

// Save a calendar's days, and put the cards in any order. Every shop gets the day that was saved
// for it, or is left out again, and every total is the same.
pub proof fn a_saved_calendar_comes_back(shops: [Shop], work: WorkWeek, cards: [Shop]) {
  spec calendar = Calendar(shops, work)

  require is_permutation(cards, calendar.as_plan())

  spec again = Calendar(cards, work)
  claim every at, card in cards { again.first_days[at] == card.first_day }
  claim again.minutes() == calendar.minutes() and again.total_loss() == calendar.total_loss()
  claim every day: Day { again.rounds[day].minutes == calendar.rounds[day].minutes }

  a_plan_is_one_in_any_order(calendar.as_plan(), cards, work)
  again.totals_follow_the_plan(calendar)
}

proof fn only_a_booked_shop_has_visits(calendar: Calendar, at: Size) {
  require at < calendar.shops.size
  claim if calendar.first_days[at] is none {
    visits(calendar, at) == 0
  } else {
    visits(calendar, at) > 0
  }
}
