// The four weeks that the calendar repeats, and how often a shop can be visited in them.
import json { Json }

pub const weeks = 4
pub const days = 28

// The cycle begins on a Monday, which is day 0.
pub type Day = Int where 0 <= it < days

pub table Weekday | label: Str  | short: Str {
  monday          | "Monday"    | "Mon"
  tuesday         | "Tuesday"   | "Tue"
  wednesday       | "Wednesday" | "Wed"
  thursday        | "Thursday"  | "Thu"
  friday          | "Friday"    | "Fri"
  saturday        | "Saturday"  | "Sat"
  sunday          | "Sunday"    | "Sun"
}

pub Weekday is Json

// The board's columns. A shop that isn't ranked gets no visits.
pub table Frequency | label: Str    | visits: Int {
  unranked          | "Not ranked"  | 0
  weekly            | "Weekly"      | 4
  fortnightly       | "Fortnightly" | 2
  monthly           | "Monthly"     | 1
}

pub Frequency is Json

pub const ranked: List<Frequency> = [:weekly, :fortnightly, :monthly]

// Every cycle has the same visits, so choosing one only changes the dates.
pub table Cycle | label: Str   | days_later: Int {
  this          | "This cycle" | 0
  next          | "Next cycle" | days
}

// The days from one visit to the next.
pub fn Frequency.gap(self) -> Int {
  claim self == :unranked or result * @visits == days

  match self {
    :weekly => 7
    :fortnightly => 14
    :monthly | :unranked => 28
  }
}

pub fn weekday_of(day: Day) -> Weekday {
  claim Int(result) == day % 7

  Weekday.all[day % 7]
}

// Weeks are numbered from 1.
pub fn week_of(day: Day) -> Int { day / 7 + 1 }

pub fn day_title(day: Day) -> Text { "{weekday_of(day).label}, week {week_of(day)}" }

pub fn day_at(week: Int, weekday: Weekday) -> Day {
  require 1 <= week <= weeks
  claim week_of(result) == week and weekday_of(result) == weekday

  (week - 1) * 7 + Int(weekday)
}

expect weekday_of(0) == :monday and week_of(0) == 1
expect weekday_of(9) == :wednesday and week_of(9) == 2
expect weekday_of(27) == :sunday and week_of(27) == 4
