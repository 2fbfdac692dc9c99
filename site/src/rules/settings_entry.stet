// The settings as someone has typed them in "Hours and prices".
import time { TimeOfDay }
import ./cycle { Weekday }
import ./merge { merged, merged_days }
import ./settings { ClockMinute, Price, Settings, clock, stored_lunch_by }
import ./work_week { DayMinutes, DriveMinutes, LunchMinutes, WorkWeek, stored_lunch }

// A field is none if it's blank, or can't be read.
pub data SettingsEntry {
  days: List<Weekday>,
  starts: TimeOfDay?,
  ends: TimeOfDay?,
  drive: DriveMinutes?,
  lunch: Int?,
  lunch_by: TimeOfDay?,
  price: Price?,
  currency: Text,
  week_one: time.Date?,
}

pub data Mistake { reason: Text }

pub fn SettingsEntry.of(saved: Settings) -> SettingsEntry {
  SettingsEntry {
    days: saved.work.days,
    starts: time_at(saved.start_minute),
    ends: time_at(saved.start_minute + saved.work.day_minutes),
    drive: saved.work.drive_minutes,
    lunch: saved.work.lunch_minutes(),
    lunch_by: time_at(saved.latest_lunch()),
    price: saved.unit_price,
    currency: saved.currency,
    week_one: saved.week_one,
  }
}

pub fn SettingsEntry.merged_with(self, was: SettingsEntry, theirs: SettingsEntry) -> SettingsEntry {
  SettingsEntry {
    days: merged_days(was.days, @days, theirs.days),
    starts: merged(was.starts, @starts, theirs.starts),
    ends: merged(was.ends, @ends, theirs.ends),
    drive: merged(was.drive, @drive, theirs.drive),
    lunch: merged(was.lunch, @lunch, theirs.lunch),
    lunch_by: merged(was.lunch_by, @lunch_by, theirs.lunch_by),
    price: merged(was.price, @price, theirs.price),
    currency: merged(was.currency, @currency, theirs.currency),
    week_one: merged(was.week_one, @week_one, theirs.week_one),
  }
}

// Fails with the first mistake, in the form's order. With no lunch, a blank "Lunch by" stays as
// it's `saved`.
pub fn SettingsEntry.to_settings(self, saved: Settings) -> Settings {
  if @days.is_empty() { fail mistake("Choose at least one working day.") }
  start_minute = minute_of(@starts else fail mistake("Say when the day starts."))
  end_minute = minute_of(@ends else fail mistake("Say when the day ends."))
  day_minutes =
    DayMinutes.of(end_minute - start_minute) else fail mistake("The day must end after it starts.")
  drive_minutes = @drive else fail mistake("Say how long a drive takes.")
  lunch = @checked_lunch(start_minute, end_minute)
  Settings {
    work: WorkWeek { days: @days, day_minutes, drive_minutes, lunch: stored_lunch(lunch) },
    start_minute,
    lunch_by: stored_lunch_by(@lunch_by.map(minute_of) else saved.latest_lunch()),
    unit_price: @price else fail mistake("Say what a unit sells for."),
    currency: @currency.trim(),
    week_one: @week_one else fail mistake("Choose a date in week 1."),
  }
}

// The minutes for lunch. If there's a lunch, "Lunch by" has to suit the day.
fn SettingsEntry.checked_lunch(self, start_minute: Int, end_minute: Int) -> LunchMinutes {
  typed = @lunch else fail mistake("Say how long lunch takes, or 0 for no lunch.")
  minutes = LunchMinutes.of(typed) else fail mistake("Lunch must take from 0 to 120 minutes.")
  if minutes == 0 { return 0 }

  by_minute = minute_of(@lunch_by else fail mistake("Say what time lunch is by."))
  if by_minute <= start_minute { fail mistake("“Lunch by” must be after the day starts.") }
  if by_minute + minutes > end_minute {
    fail mistake("A lunch that began at {clock(by_minute)} wouldn't be over when the day ends.")
  }

  minutes
}

fn mistake(reason: Str) -> Mistake { Mistake { reason } }

fn time_at(minute: Int) -> TimeOfDay {
  TimeOfDay.from_ms_since_midnight(minute % (24 * 60) * 60_000)
}

fn minute_of(at: TimeOfDay) -> ClockMinute { Int(at.hour) * 60 + at.minute }
