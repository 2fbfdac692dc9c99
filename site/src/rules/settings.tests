import ./helpers { WeekSketch, date, with_work, work_from }

test "the cycle repeats before and after week 1" {
  settings = Settings { week_one: date("2027-03-03") }
  days =
    ["2027-03-01", "2027-03-28", "2027-03-29", "2027-02-28"].map(day => settings.day_of(date(day)))
  expect days == [0, 27, 0, 27]
  expect settings.date_of(8, :this, date("2027-04-20")) == date("2027-04-06")
}

fn after(start: time.Date, days: Int) -> time.Date {
  start.plus_days(days) else panic("that's a date")
}

test "the calendar's dates are of one cycle, which has the next working day or follows that one" (
  week: WeekSketch,
) {
  settings = with_work(Settings { week_one: date("2027-03-03") }, work_from(week))
  for days_later in -28..28 {
    today = after(settings.week_one, days_later)
    dates =
      List.filled_by(28, day => settings.date_of(day, :this, today) else panic("it has a date"))
    expect dates == List.filled_by(28, day => after(dates[0], day))
    expect settings.day_of(dates[0]) == 0
    for day, this in dates {
      expect settings.date_of(day, :next, today) == after(this, 28)
    }

    next = List
      .filled_by(7, day => after(today, day))
      .first_where(it => settings.work.days.has(cycle.Weekday.all[it.weekday() - 1]))
    expect dates.has(next else today)
  }
}
