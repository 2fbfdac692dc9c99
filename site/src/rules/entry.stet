// A shop as someone has typed it, in the form or in a spreadsheet.
import unicode
import ./cycle { Frequency, Weekday }
import ./merge { merged, merged_days }
import ./shop { CallMinutes, Name, Shop, Units }
import ./slot { Slot, pin_of }
import ./spelling { single_spaced }

const max_name_length = 80

pub type Field = name | neighborhood | weekly_sales | shelf | call_minutes

pub data Entry {
  name: Text = "",
  neighborhood: Text = "",
  weekly_sales: Text = "",
  shelf: Text = "",
  call_minutes: Text = "15",
  closed: List<Weekday> = [],
  frequency: Frequency = :unranked,
  is_locked: Bool = false,
  // It only counts while the shop is in the column that these days were chosen for.
  pin: Slot? = none,
}

pub fn Entry.of(shop: Shop) -> Entry {
  Entry {
    name: shop.name,
    neighborhood: shop.neighborhood,
    weekly_sales: "{shop.weekly_sales}",
    shelf: "{shop.shelf}",
    call_minutes: "{shop.call_minutes}",
    closed: shop.closed,
    frequency: shop.frequency,
    is_locked: shop.is_locked,
    pin: pin_of(shop),
  }
}

pub fn Entry.merged_with(self, was: Entry, theirs: Entry) -> Entry {
  Entry {
    name: merged(was.name, @name, theirs.name),
    neighborhood: merged(was.neighborhood, @neighborhood, theirs.neighborhood),
    weekly_sales: merged(was.weekly_sales, @weekly_sales, theirs.weekly_sales),
    shelf: merged(was.shelf, @shelf, theirs.shelf),
    call_minutes: merged(was.call_minutes, @call_minutes, theirs.call_minutes),
    closed: merged_days(was.closed, @closed, theirs.closed),
    frequency: merged(was.frequency, @frequency, theirs.frequency),
    is_locked: merged(was.is_locked, @is_locked, theirs.is_locked),
    pin: merged(was.pin, @pin, theirs.pin),
  }
}

pub fn Entry.pinned_days(self) -> Slot? {
  if @pin?.frequency == @frequency { @pin } else { none }
}

// Returns none if any field has a problem.
pub fn Entry.to_shop(self, id: Int) -> Shop? {
  // So a new column unpins it, unless new days are chosen too.
  claim if result is some(shop) {
    pin_of(shop) == if @pin?.frequency == shop.frequency { @pin } else { none }
  }

  Shop {
    id,
    name: try read_name(@name),
    neighborhood: try read_neighborhood(@neighborhood),
    weekly_sales: try read_units(@weekly_sales),
    shelf: try read_units(@shelf),
    call_minutes: try read_minutes(@call_minutes),
    closed: Weekday.all.filter(day => @closed.has(day)),
    frequency: @frequency,
    is_locked: @is_locked,
    pinned_to: @pinned_days()?.first,
  }
}

pub fn Entry.problem(self, field: Field) -> Text? {
  match field {
    :name if read_name(@name) is none =>
      "Give the shop a name, of up to {max_name_length} characters."
    :neighborhood if read_neighborhood(@neighborhood) is none =>
      "Name its neighborhood, in up to {max_name_length} characters."
    :weekly_sales if read_units(@weekly_sales) is none =>
      "Sales must be a whole number from 0 to 100,000."
    :shelf if read_units(@shelf) is none => "Shelf space must be a whole number from 0 to 100,000."
    :call_minutes if read_minutes(@call_minutes) is none =>
      "A visit must take a whole number of minutes from 1 to 480."
    else => none
  }
}

fn read_name(typed: Str) -> Name? {
  name = unicode.trim(typed)
  if name.char_count() > max_name_length { none } else { Name.of(name) }
}

fn read_neighborhood(typed: Str) -> Name? { read_name(single_spaced(typed)) }

fn read_units(typed: Str) -> Units? { Units.of(try read_number(typed)) }

fn read_minutes(typed: Str) -> CallMinutes? { CallMinutes.of(try read_number(typed)) }

pub proof fn minutes_read_back(minutes: CallMinutes) { claim read_minutes("{minutes}") == minutes }

// A comma is only taken to mark thousands, so that "1,5" isn't read as 15.
fn read_number(typed: Str) -> Int? {
  text = unicode.trim(typed)
  number = try text.replace(",", "").to_int()
  if text.has(',') and text != number.with_commas() { none } else { number }
}
