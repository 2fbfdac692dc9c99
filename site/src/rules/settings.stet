// What "Hours and prices" sets, and the dates that the cycle's days fall on.
import time
import ./cycle { Cycle, Day }
import ./work_week { WorkWeek }

pub type Money = Decimal(2)
pub type Price = Money where 0.01 <= it <= 1_000_000, "must be from 0.01 to 1,000,000"
pub type ClockMinute = Int where 0 <= it < 24 * 60

// A time of day, such as "8:05".
pub fn clock(minute: Int) -> Text { "{minute / 60 % 24}:{(minute % 60).zero_pad(2)}" }

pub const usual_lunch_by: ClockMinute = 12 * 60 + 30

pub data Settings {
  work: WorkWeek = WorkWeek {},
  start_minute: ClockMinute = 8 * 60,
  unit_price: Price = 6,
  currency: Text = "$",
  // Any date in a week 1. The cycle repeats before and after it.
  week_one: time.Date,
  // None stands for the usual time, and isn't written, like the week's lunch.
  lunch_by: ClockMinute? = none,
}
  where work.lunch_minutes() == 0
    or 0 < (lunch_by else usual_lunch_by) - start_minute <= work.route_minutes()

pub fn stored_lunch_by(minute: ClockMinute) -> ClockMinute? {
  if minute == usual_lunch_by { none } else { minute }
}

pub fn Settings.latest_lunch(self) -> ClockMinute { @lunch_by else usual_lunch_by }

// The same, in minutes from the start of the day's work.
pub fn Settings.lunch_due(self) -> Int { @latest_lunch() - @start_minute }

// Today, or else the next working day.
pub fn Settings.next_working_day(self, today: time.Date) -> Day {
  (days, now) = (@work.cycle_days(), @day_of(today))
  days.first_where(day => day >= now) else (days.first() else now)
}

// The date of a day in a cycle. This cycle is the one that has the next working day.
pub fn Settings.date_of(self, day: Day, shown: Cycle, today: time.Date) -> time.Date? {
  is_cycle_over = @next_working_day(today) < @day_of(today)
  today.plus_days(
    day - @day_of(today) + shown.days_later + if is_cycle_over { cycle.days } else { 0 }
  )
}

pub fn Settings.day_of(self, date: time.Date) -> Day {
  (time.days_between(@week_one, date) + @week_one.weekday() - 1).floor_mod(cycle.days)
}
