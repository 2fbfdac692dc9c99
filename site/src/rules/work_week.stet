// When the salesperson works, and so which days a shop's visits can fall on.
import json { Json }
import ./cycle { Day, Frequency, Weekday, weekday_of }
import ./shop { Shop }

pub type DayMinutes = Int where 1 <= it <= 24 * 60
pub type DriveMinutes = Int where 0 <= it <= 240, "must be from 0 to 240"
pub type LunchMinutes = Int where 0 <= it <= 120, "must be from 0 to 120"

pub data WorkWeek {
  days: List<Weekday> = [:monday, :tuesday, :wednesday, :thursday, :friday],
  day_minutes: DayMinutes = 8 * 60,
  // Each neighborhood on a day's round costs this much driving, however many shops it has.
  drive_minutes: DriveMinutes = 20,
  // None stands for 0. It isn't written, so a backup from before there was lunch keeps its
  // checksum.
  lunch: LunchMinutes? = none,
} where (lunch else 0) < day_minutes

pub WorkWeek is Json

pub fn stored_lunch(minutes: LunchMinutes) -> LunchMinutes? {
  if minutes == 0 { none } else { minutes }
}

pub fn WorkWeek.lunch_minutes(self) -> LunchMinutes { @lunch else 0 }

// The time that a day has for visits and drives. A day that's too short to have a lunch is within
// this anyway, since lunch is due early enough to be over by the end of the working hours.
pub fn WorkWeek.route_minutes(self) -> DayMinutes { @day_minutes - @lunch_minutes() }

// Nothing is new but lunch, and perhaps hours that have grown or shrunk by just as much.
pub fn WorkWeek.differs_only_by_lunch(self, was: WorkWeek) -> Bool {
  @days == was.days
    and @drive_minutes == was.drive_minutes
    and (@day_minutes == was.day_minutes or @route_minutes() == was.route_minutes())
}

// The minutes that there are for the route in a whole cycle.
pub fn WorkWeek.capacity(self) -> Int { @cycle_days().size * @route_minutes() }

// A run sheet is printed for each of these.
pub fn WorkWeek.cycle_days(self) -> List<Day> {
  claim every day: Day { result.has(day) == @days.has(weekday_of(day)) }
  claim every at in 1..result.size { result[at - 1] < result[at] }

  var found = List<Day>()
  for day in 0..cycle.days {
    if @days.has(weekday_of(day)) { found.push(day) }
  }

  found
}

// Whether a shop's visits can begin on this day, if there's time for them. They're whole weeks
// apart, so the rest fall on the same weekday.
pub fn WorkWeek.can_start(self, shop: Shop, first: Day) -> Bool {
  shop.frequency != :unranked
    and first < shop.frequency.gap()
    and @days.has(weekday_of(first))
    and not shop.closed.has(weekday_of(first))
    and (shop.pinned_to is none or shop.pinned_to == first)
}

pub fn WorkWeek.first_days(self, shop: Shop) -> List<Day> {
  @cycle_days().filter(day => @can_start(shop, day))
}
