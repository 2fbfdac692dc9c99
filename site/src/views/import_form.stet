// The dialog in which shops are brought in from a file, or pasted from a spreadsheet.
import icons { Icon }
import uploads
import widgets/dialog
import widgets/toasts
import ../rules/shop { new_id }
import ../rules/spreadsheet { Reading }
import ../state

const example =
  "Name,Neighborhood,Units sold a week,Shelf space,Closed on\nCorner Deli,Old Town,24,36,Mon"

const max_file_bytes = 2_000_000
const problems_shown = 5
const short_rows_shown = 5

var is_open = false

pub fn import_shops() { @is_open = true }

pub view ImportDialog() {
  if @is_open {
    <dialog.AlertDialog class="import" aria-label="Import shops" on.close={@is_open = false}>
      <ImportForm on.close={@is_open = false}/>
    </dialog.AlertDialog>
  }
}

view ImportForm(on.close) {
  var text = ""
  var replaces = state.territory.is_only_a_sample()
  live reading = spreadsheet.read(@text, if @replaces { [] } else { state.territory.shops })

  // The board judges the pins when Import is pressed.
  var refusal: Text? = none

  task forget_the_refusal {
    restart on @text, @replaces, state.territory

    @refusal = none
  }

  action open_file(file: File) {
    restart if running

    contents = if Files.size(file) > max_file_bytes { none } else { await Files.read_text(file) }
    if contents is some(text) {
      @text = text
    } else {
      toasts.show("That file can't be read. Save it as CSV in UTF-8, under 2 MB.", kind: :error)
    }
  }

  fn save() {
    (shops, replaces_all) = (copy @reading.shops, @replaces)
    is_saved = state.change_shops(it => {
      if replaces_all { it.clear() }
      it.save_shops(shops)
    }) catch refused {
      @refusal = @reading.explain(refused)
      return
    }

    if not is_saved { return }
    toasts.show("Imported {shops.size.with_noun("shop", "shops")}.", kind: :success)
    on.close()
  }

  <form on.submit={save()}>
    <h2>"Import shops"</h2>
    <p class="muted">
      "The first row needs the headings Name, Neighborhood, Units sold a week and Shelf space. It can also have Closed on, Minutes a visit, Visits (weekly, fortnightly or monthly) and Pinned to (such as Every Tue)."
    </p>
    <uploads.DropZone class="source" on.files={if value.first() is some(file) { open_file(file) }}>
      <label>
        "Paste cells from a spreadsheet, or drop a CSV file"
        <textarea placeholder={example} spellcheck="false" value={edit @text} autofocus></textarea>
      </label>
      <uploads.FileButton
        accept=".csv,.tsv,.txt"
        multiple={false}
        on.files={if value.first() is some(file) { open_file(file) }}
      >
        <Icon name={icons.file_up}/>"Choose a file"
      </uploads.FileButton>
    </uploads.DropZone>
    if not state.territory.shops.is_empty() {
      <label>
        <input type="checkbox" checked={edit @replaces}/>
        "Remove the {state.territory.shops.size.with_noun("shop", "shops")} on the board first"
      </label>
    }
    <div class="verdict" role="status">
      if not @text.is_blank() { <Verdict reading={@reading} refusal={@refusal}/> }
    </div>
    <footer>
      <button type="button" class="ghost" on.click={on.close()}>"Cancel"</button>
      <button class="primary" disabled={not @reading.problems.is_empty() or @refusal is not none}>
        "Import"
      </button>
    </footer>
  </form>
}

// Such as "Row 2 ends", "Rows 2 and 3 end" or "Rows 2, 3, 4, 5, 6 and 9 more end".
fn rows_end(rows: [Int]) -> Text {
  var names = rows[..min(rows.size, short_rows_shown)].map(row => "{row}")
  if rows.size > names.size { names.push("{(rows.size - names.size).with_commas()} more") }
  last = names.pop() else panic("there's a row")
  if names.is_empty() { "Row {last} ends" } else { "Rows {names.join(", ")} and {last} end" }
}

view Verdict(reading: Reading, refusal: Text?) {
  problems: List<Text> = if refusal is some(reason) { [reason] } else { reading.problems }
  added = reading.shops.count(shop => shop.id == new_id)

  if not reading.skipped.is_empty() {
    subject = if reading.skipped.size == 1 { "This column" } else { "These columns" }
    <p class="alert warning skipped">"{subject} will be skipped: {reading.skipped.join(", ")}."</p>
  }
  if not reading.short_rows.is_empty() {
    <p class="alert warning short">
      "{rows_end(reading.short_rows)} before a column that's read. A shop that's on the board keeps what it has there."
    </p>
  }
  if problems.is_empty() {
    <p>
      "{added.with_noun("shop", "shops")} will be added, and {reading.shops.size - added} updated."
    </p>
  }
  for at in 0..min(problems.size, problems_shown) { <p class="field-error">{problems[at]}</p> }
  if problems.size > problems_shown {
    <p class="field-error">"…and {problems.size - problems_shown} more."</p>
  }
}
