// The dialog for working hours, lunch, prices and dates.
import widgets/dialog
import ../rules/settings { Settings }
import ../rules/settings_entry { SettingsEntry }
import ../state
import ./parts { DayPicker }

pub view SettingsDialog(saved: Settings, on.close) {
  var entry = SettingsEntry.of(saved)
  var last_saved = SettingsEntry.of(saved)
  var problem = ""

  task follow_other_tabs {
    restart on saved

    theirs = SettingsEntry.of(saved)
    @entry = @entry.merged_with(@last_saved, theirs)
    @last_saved = theirs
  }

  fn refuse(message: Str) { @problem = message }

  fn save() {
    typed = @entry.to_settings(saved) catch mistake { return refuse(mistake.reason) }
    is_saved = state.change(it => it.set_settings(typed)) catch refusal {
      return refuse(refusal.reason)
    }

    if is_saved { on.close() }
  }

  <dialog.AlertDialog class="settings" aria-label="Hours and prices" on.close={on.close()}>
    <form on.submit={save()} on.input={@problem = ""}>
      <h2>"Hours and prices"</h2>
      <DayPicker legend="Working days" days={edit @entry.days}/>
      <div class="fields">
        <label>"Day starts" <input type="time" value={edit @entry.starts}/></label>
        <label>"Day ends" <input type="time" value={edit @entry.ends}/></label>
        <label>"Minutes a drive" <input inputmode="numeric" value={edit @entry.drive}/></label>
      </div>
      <p class="muted">
        "Each neighborhood on a day's round takes one drive. New days, hours or drives replan the calendar."
      </p>
      <div class="fields">
        <label>"Minutes for lunch" <input inputmode="numeric" value={edit @entry.lunch}/></label>
        <label>"Lunch by" <input type="time" value={edit @entry.lunch_by}/></label>
      </div>
      <p class="muted">
        "0 minutes means no lunch. Lunch is part of the working day, so if a day would run over, some shops move or are left out."
      </p>
      <div class="fields">
        <label>"Price of a unit" <input inputmode="decimal" value={edit @entry.price}/></label>
        <label>"Currency sign" <input maxlength="4" value={edit @entry.currency}/></label>
        <label>"A date in week 1" <input type="date" value={edit @entry.week_one}/></label>
      </div>
      if not @problem.is_empty() { <p class="field-error" role="alert">{@problem}</p> }
      <footer>
        <button type="button" class="ghost" on.click={on.close()}>"Cancel"</button>
        <button class="primary">"Save"</button>
      </footer>
    </form>
  </dialog.AlertDialog>
}
