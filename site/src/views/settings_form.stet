// The dialog for working hours, lunch, prices and dates.
import time { TimeOfDay }
import widgets/dialog
import ../rules/merge { merged, merged_days }
import ../rules/settings { ClockMinute, Price, Settings, usual_lunch_by }
import ../rules/work_week { DayMinutes, DriveMinutes, LunchMinutes, WorkWeek }
import ../state
import ./parts { DayPicker }
import ./words

fn time_at(minute: Int) -> TimeOfDay {
  TimeOfDay.from_ms_since_midnight(minute % (24 * 60) * 60_000)
}

fn minute_of(at: TimeOfDay) -> ClockMinute { Int(at.hour) * 60 + at.minute }

fn start_of(settings: Settings) -> TimeOfDay { time_at(settings.start_minute) }

fn end_of(settings: Settings) -> TimeOfDay {
  time_at(settings.start_minute + settings.work.day_minutes)
}

fn lunch_by_of(settings: Settings) -> TimeOfDay { time_at(settings.latest_lunch()) }

pub view SettingsDialog(saved: Settings, on.close) {
  var last_saved = saved
  var days = saved.work.days
  var starts: TimeOfDay? = start_of(saved)
  var ends: TimeOfDay? = end_of(saved)
  var drive: DriveMinutes? = saved.work.drive_minutes
  var lunch: Int? = saved.work.lunch_minutes()
  var lunch_by: TimeOfDay? = lunch_by_of(saved)
  var price: Price? = saved.unit_price
  var currency = saved.currency
  var week_one: time.Date? = saved.week_one
  var problem = ""

  task follow_other_tabs {
    restart on saved

    was = copy @last_saved
    @days = merged_days(was.work.days, @days, saved.work.days)
    @starts = merged(some(start_of(was)), @starts, some(start_of(saved)))
    @ends = merged(some(end_of(was)), @ends, some(end_of(saved)))
    @drive = merged(some(was.work.drive_minutes), @drive, some(saved.work.drive_minutes))
    @lunch = merged(some(was.work.lunch_minutes()), @lunch, some(saved.work.lunch_minutes()))
    @lunch_by = merged(some(lunch_by_of(was)), @lunch_by, some(lunch_by_of(saved)))
    @price = merged(some(was.unit_price), @price, some(saved.unit_price))
    @currency = merged(was.currency, @currency, saved.currency)
    @week_one = merged(some(was.week_one), @week_one, some(saved.week_one))
    @last_saved = saved
  }

  fn refuse(message: Str) { @problem = message }

  fn save() {
    if @days.is_empty() { return refuse("Choose at least one working day.") }
    start_minute = minute_of(@starts else return refuse("Say when the day starts."))
    end_minute = minute_of(@ends else return refuse("Say when the day ends."))
    day_minutes = DayMinutes.of(end_minute - start_minute)
      else return refuse("The day must end after it starts.")
    drive_minutes = @drive else return refuse("Say how long a drive takes.")
    lunch_minutes = LunchMinutes.of(
      @lunch else return refuse("Say how long lunch takes, or 0 for no lunch.")
    ) else return refuse("Lunch must take from 0 to 120 minutes.")
    if lunch_minutes > 0 and @lunch_by is none { return refuse("Say what time lunch is by.") }
    by_minute = minute_of(@lunch_by else lunch_by_of(saved))
    if lunch_minutes > 0 and by_minute <= start_minute {
      return refuse("“Lunch by” must be after the day starts.")
    }

    if lunch_minutes > 0 and by_minute + lunch_minutes > end_minute {
      return refuse(
        "A lunch that began at {words.clock(by_minute)} wouldn't be over when the day ends."
      )
    }

    settings = Settings {
      work: WorkWeek {
        days: @days,
        day_minutes,
        drive_minutes,
        lunch: if lunch_minutes == 0 { none } else { lunch_minutes },
      },
      start_minute,
      lunch_by: if by_minute == usual_lunch_by { none } else { by_minute },
      unit_price: @price else return refuse("Say what a unit sells for."),
      currency: @currency.trim(),
      week_one: @week_one else return refuse("Choose a date in week 1."),
    }

    is_saved = state.change(it => it.set_settings(settings)) catch refusal {
      return refuse(refusal.reason)
    }

    if is_saved { on.close() }
  }

  <dialog.AlertDialog class="settings" aria-label="Hours and prices" on.close={on.close()}>
    <form on.submit={save()} on.input={@problem = ""}>
      <h2>"Hours and prices"</h2>
      <DayPicker legend="Working days" days={edit @days}/>
      <div class="fields">
        <label>"Day starts" <input type="time" value={edit @starts}/></label>
        <label>"Day ends" <input type="time" value={edit @ends}/></label>
        <label>"Minutes a drive" <input inputmode="numeric" value={edit @drive}/></label>
      </div>
      <p class="muted">
        "Each neighborhood on a day's round takes one drive. New days, hours or drives replan the calendar."
      </p>
      <div class="fields">
        <label>"Minutes for lunch" <input inputmode="numeric" value={edit @lunch}/></label>
        <label>"Lunch by" <input type="time" value={edit @lunch_by}/></label>
      </div>
      <p class="muted">
        "0 minutes means no lunch. Lunch is part of the working day, so if a day would run over, some shops move or are left out."
      </p>
      <div class="fields">
        <label>"Price of a unit" <input inputmode="decimal" value={edit @price}/></label>
        <label>"Currency sign" <input maxlength="4" value={edit @currency}/></label>
        <label>"A date in week 1" <input type="date" value={edit @week_one}/></label>
      </div>
      if not @problem.is_empty() { <p class="field-error" role="alert">{@problem}</p> }
      <footer>
        <button type="button" class="ghost" on.click={on.close()}>"Cancel"</button>
        <button class="primary">"Save"</button>
      </footer>
    </form>
  </dialog.AlertDialog>
}
