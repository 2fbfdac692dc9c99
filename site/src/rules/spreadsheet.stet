// Reads and writes the shops as CSV.
import csv
import ./cycle { Frequency, Weekday }
import ./ditto { DittoMark, Rows }
import ./entry { Entry, Field, minutes_read_back }
import ./pins { PinRefusal }
import ./shop { Shop, new_id }
import ./slot { Slot, pin_of, slots_in }
import ./spelling { Identity, by_identity, identity_of, single_spaced }

// The planner is built for one salesperson's shops, and a much longer file would stall the page.
const max_rows = 2000

// A heading is matched by any of its `names`, in any case.
table Column   | heading: Str        | is_required: Bool | names: Str {
  name         | "Name"              | true              | "name,shop"
  neighborhood | "Neighborhood"      | true              | "neighborhood,neighbourhood,area"
  weekly_sales | "Units sold a week" | true              | "units sold a week,weekly sales,sales"
  shelf        | "Shelf space"       | true              | "shelf space,shelf"
  call_minutes | "Minutes a visit"   | false             | "minutes a visit,minutes"
  closed       | "Closed on"         | false             | "closed on,closed days,closed day,closed"
  frequency    | "Visits"            | false             | "visits,frequency"
  is_locked    | "Never suggest"     | false             | "never suggest"
  pin          | "Pinned to"         | false             | "pinned to"
}

const all_headings: List<Text> = Column.all.map(column => Text(column.heading))

pub fn write(shops: [Shop]) -> Text {
  var out = csv.Writer.for_people(',')
  out.write_row(all_headings)
  for shop in shops {
    out.write_row(Column.all.map(column => cell_of(shop, column)))
  }

  out.take_text()
}

fn cell_of(shop: Shop, column: Column) -> Text {
  match column {
    :name => shop.name
    :neighborhood => shop.neighborhood
    :weekly_sales => "{shop.weekly_sales}"
    :shelf => "{shop.shelf}"
    :call_minutes => "{shop.call_minutes}"
    :closed => shop.closed.map(day => day.short).join(" ")
    :frequency => shop.frequency.label
    :is_locked => if shop.is_locked { "yes" } else { "" }
    :pin => pin_of(shop)?.label() else ""
  }
}

// A shop that's known already has its id, and a new one has `new_id`. `skipped` names the columns
// that weren't read, in the file's order.
pub data Reading {
  shops: List<Shop> = [],
  problems: List<Text> = [],
  skipped: List<Text> = [],
  // The numbers of the rows that end before a column that's read.
  short_rows: List<Int> = [],
  // The number of each pinned shop's row.
  pinned_rows: Map<Identity, Int> = Map(),
}

// Says why the board refused these shops, and which row is at fault.
pub fn Reading.explain(self, refusal: PinRefusal) -> Text {
  shop = refusal.shop else return refusal.reason
  row = @pinned_rows.get(identity_of(shop.name, shop.neighborhood)) else return refusal.reason
  "Row {row}: {refusal.reason}"
}

data Problem { message: Text }

const no_shops = Problem { message: "There are no shops under the headings." }
const too_many_rows = Problem { message: "There are more than {max_rows.with_commas()} rows." }

// A row for one of the `known` shops keeps whatever it has no cell for.
pub fn read(text: Str, known: [Shop]) -> Reading {
  read_rows(text, known) catch e {
    message = match e {
      Problem(problem) => problem.message
      DittoMark(mark) =>
        "Row {mark.row}: A quotation mark stands alone in a cell. Write the cell out in full."
      csv.ParseError(error) => "Line {error.line}: {error.kind.message()}."
    }

    Reading { problems: [message] }
  }
}

fn read_rows(text: Str, known: [Shop]) -> Reading {
  separator = csv.guess_separator(text)
  repaired = csv.repair(text, separator)
  var rows = Rows(repaired, separator, all_headings)
  if not rows.next() { fail no_shops }
  var sheet = Sheet { headings: Headings.read(rows.cells()), known: by_identity(known) }
  while rows.next() {
    if not rows.cells().all(cell => cell.is_blank()) { sheet.add_row(rows.number(), rows.cells()) }
  }

  if sheet.count() == 0 { fail no_shops }
  Reading { ..sheet.reading, skipped: sheet.headings.skipped() }
}

// A file, as far as it has been read.
type Sheet {
  headings: Headings,
  known: Map<Identity, Shop>,
  seen: Set<Identity> = Set(),
  reading: Reading = Reading {},
}

// Each row has given a shop or a problem, and one that's listed twice has given both.
fn Sheet.count(self) -> Int { @reading.shops.size + @reading.problems.size }

// A bad row is only reported, so that the rows after it are checked too.
fn Sheet.add_row(edit self, number: Int, cells: [Text]) {
  if @count() == max_rows { fail too_many_rows }
  @headings.note_filled(cells)
  shop = read_shop(cells, @headings.columns, @known) catch problem {
    return @report(number, problem.message)
  }

  if @headings.is_cut_short(cells) { @reading.short_rows.push(number) }
  @add_shop(number, shop)
}

fn Sheet.add_shop(edit self, number: Int, take shop: Shop) {
  identity = identity_of(shop.name, shop.neighborhood)
  if @seen.has(identity) { @report(number, "{shop.name} is listed twice.") }
  if shop.is_pinned() { @reading.pinned_rows[identity] = number }
  @seen.add(identity)
  @reading.shops.push(shop)
}

fn Sheet.report(edit self, number: Int, message: Str) {
  @reading.problems.push("Row {number}: {message}")
}

// A file's first row.
type Headings {
  texts: List<Text>,
  // A column whose heading isn't known is none, and is skipped.
  columns: List<Column?>,
  // The positions of the columns that have had anything under them.
  filled: Set<Size> = Set(),
}

fn Headings.read(texts: [Text]) -> Headings {
  columns = texts.map(column_for)
  for column in Column.all {
    count = columns.count(found => found == column)
    if count > 1 {
      fail Problem { message: "Two columns are for “{column.heading}”." }
    }

    if count == 0 and column.is_required {
      fail Problem { message: "The first row needs the heading “{column.heading}”." }
    }
  }

  Headings { texts, columns }
}

fn column_for(heading: Str) -> Column? {
  name = heading.trim().lower_ascii()
  Column.all.first_where(column => column.names.split(',').list().has(name))
}

fn Headings.note_filled(edit self, cells: [Text]) {
  for at, cell in cells {
    if not cell.is_blank() { @filled.add(at) }
  }
}

// Whether a row ends before a column that's read.
fn Headings.is_cut_short(self, cells: [Text]) -> Bool {
  @columns[cells.size..].any(column => column is not none)
}

// A column that has no heading is named by its number, unless it's all blank.
fn Headings.skipped(self) -> List<Text> {
  var names = List<Text>()
  for at, heading in @texts {
    if @columns[at] is not none { continue }
    if not heading.is_blank() {
      names.push("“{heading.trim()}”")
    } else if @filled.has(at) {
      names.push("column {at + 1} (no heading)")
    }
  }

  names
}

// The shop still has all that it had under the other headings, except that new visits unpin it.
spec fn only_changes(given: [Column?], now: Shop, was: Shop) -> Bool {
  (given.has(:call_minutes) or now.call_minutes == was.call_minutes)
    and (given.has(:closed) or every day: Weekday { now.closed.has(day) == was.closed.has(day) })
    and (given.has(:frequency) or now.frequency == was.frequency)
    and (given.has(:is_locked) or now.is_locked == was.is_locked)
    and (given.has(:pin) or now.pinned_to == was.pinned_to or now.frequency != was.frequency)
}

fn read_shop(row: [Text], columns: [Column?], known: Map<Identity, Shop>) -> Shop {
  // A row erases nothing that it has no cell for.
  claim if succeeds and result.id != new_id {
    row.size <= columns.size and any _, was in known {
      was.id == result.id and only_changes(columns[..row.size], result, was)
    }
  }

  // An unquoted comma would shift the cells, and put a number under the wrong heading. The cell
  // that it pushes off the end may be a blank one.
  if row.size > columns.size {
    fail Problem { message: "It has more cells than there are headings." }
  }

  var cells = Map<Column, Text>()
  for at, cell in row {
    invariant every column: Column { not cells.has(column) or columns[..at].has(column) }

    cells[columns[at] else continue] = csv.unescape_formula(cell).trim()
  }

  was: read Shop? =
    known.get(identity_of(cells.get(:name) else "", cells.get(:neighborhood) else ""))

  // Even a known shop's row has to give its sales and shelf.
  usual = was.map(shop => Entry { ..Entry.of(shop), weekly_sales: "", shelf: "" }) else Entry {}
  var entry = copy usual
  for column, cell in cells {
    invariant cells.has(:call_minutes) or entry.call_minutes == usual.call_minutes
    invariant cells.has(:closed) or entry.closed == usual.closed
    invariant cells.has(:frequency) or entry.frequency == usual.frequency
    invariant cells.has(:is_locked) or entry.is_locked == usual.is_locked
    invariant cells.has(:pin) or entry.pin == usual.pin

    fill(edit entry, column, cell)
  }

  if cells.has(:pin) and entry.pin is some(pin) and pin.frequency != entry.frequency {
    fail Problem {
      message: "“{pin.label()}” is for the {pin.frequency.label} column, and this shop is in {entry.frequency.label}.",
    }
  }

  proof if was is some(shop) { minutes_read_back(shop.call_minutes) }
  entry.to_shop(was?.id else new_id)
    else fail Problem { message: Field.all.filter_map(field => entry.problem(field)).join(" ") }
}

fn fill(edit entry: Entry, column: Column, cell: Str) {
  match column {
    :name => entry.name = cell
    :neighborhood => entry.neighborhood = cell
    :weekly_sales => entry.weekly_sales = cell
    :shelf => entry.shelf = cell
    :call_minutes => if not cell.is_empty() { entry.call_minutes = cell }
    :closed => entry.closed = read_days(cell)
    :frequency => if not cell.is_empty() { entry.frequency = read_frequency(cell) }
    :is_locked => entry.is_locked = read_is_locked(cell)
    :pin => entry.pin = read_pin(cell)
  }
}

const slots_by_label: Map<Text, Slot> =
  Map.of(cycle.ranked.flat_map(slots_in), slot => (slot.label().lower_ascii(), slot))

fn read_pin(cell: Str) -> Slot? {
  if cell.is_blank() { return none }
  slots_by_label.get(single_spaced(cell).lower_ascii()) else fail Problem {
    message: "Pinned to must be blank, or days such as “Every Tue”, “Tue, wk 2 & 4” or “Tue, wk 3”.",
  }
}

// A day may be cut short, to three letters or more.
fn read_days(cell: Str) -> List<Weekday> {
  var days = List<Weekday>()
  spaced = cell.replace(",", " ").replace(";", " ").replace("/", " ")
  for word in spaced.words() {
    day = Weekday.all.first_where(it => word.size >= 3 and it.name.starts_with(word.lower_ascii()))
    days.push(day else fail Problem { message: "“{word}” isn't a day of the week." })
  }

  days
}

fn read_frequency(cell: Str) -> Frequency {
  Frequency.all.first_where(it => it.label.equals_no_case_ascii(cell))
    else fail Problem { message: "Visits must be weekly, fortnightly, monthly or blank." }
}

fn read_is_locked(cell: Str) -> Bool {
  match cell.lower_ascii() {
    "yes" | "y" | "true" | "x" | "1" => true
    "no" | "n" | "false" | "0" => false
    _ if cell.is_blank() => false
    else => fail Problem { message: "Never suggest must be yes, no or blank." }
  }
}
