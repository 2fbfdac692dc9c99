// The shops and boards that the rules' tests are built from, and the readings that they share.
import json
import time
import ./calendar { Calendar }
import ./cycle { Day, Frequency, Weekday }
import ./saved_territory { SavedTerritory }
import ./settings { Settings }
import ./shop { CallMinutes, Shop }
import ./spreadsheet
import ./territory { Territory }
import ./work_week { DayMinutes, WorkWeek }

// A shop that sells 10 units a week from a shelf of 10, so it needs weekly visits.
pub fn shop_in(
  neighborhood: Str,
  id: Int,
  frequency: Frequency,
  minutes: CallMinutes = 15,
) -> Shop {
  Shop {
    id,
    name: "Shop {id}",
    neighborhood,
    weekly_sales: 10,
    shelf: 10,
    call_minutes: minutes,
    frequency,
  }
}

pub fn mondays_only(day_minutes: DayMinutes) -> WorkWeek {
  WorkWeek { days: [:monday], day_minutes }
}

pub fn visit_days(calendar: Calendar, at: Size) -> List<Int> {
  var found = List<Int>()
  for day, round in calendar.rounds {
    if round.stops.has(at) { found.push(day) }
  }

  found
}

pub fn day_lengths(calendar: Calendar) -> List<Int> {
  calendar.work.cycle_days().map(day => calendar.rounds[day].minutes)
}

pub fn spread(calendar: Calendar) -> Int {
  lengths = day_lengths(calendar).sorted()
  lengths[lengths.size - 1] - lengths[0]
}

pub fn drives(calendar: Calendar) -> Int {
  calendar.rounds.sum(round => Set.of(round.stops.map(at => calendar.shops[at].neighborhood)).size)
}

// Generated shops come from few neighborhoods and share short days, so that they compete.
type Small = Int where 0 <= it <= 40
type Area = north | south | east

pub data ShopSketch {
  area: Area,
  sales: Small,
  shelf: Small,
  minutes: Small,
  closed: List<Weekday>,
  frequency: Frequency,
  is_locked: Bool,
  first_day: Day?,
}

pub data WeekSketch { days_off: List<Weekday>, minutes: u8, drive: Small, lunch: Small? }

pub fn shops_from(sketches: [ShopSketch]) -> List<Shop> {
  List.filled_by(sketches.size, at => {
    sketch = sketches[at]
    Shop {
      ..shop_in(sketch.area.name, at, sketch.frequency, minutes: sketch.minutes + 1),
      weekly_sales: sketch.sales,
      shelf: sketch.shelf,
      closed: sketch.closed,
      is_locked: sketch.is_locked,
      first_day: sketch.first_day,
    }
  })
}

pub fn work_from(sketch: WeekSketch) -> WorkWeek {
  WorkWeek {
    days: Weekday.all.filter(day => not sketch.days_off.has(day)),
    day_minutes: Int(sketch.minutes) + 1 + (sketch.lunch else 0),
    drive_minutes: sketch.drive,
    lunch: sketch.lunch,
  }
}

pub const mondays_and_tuesdays = WorkWeek { days: [:monday, :tuesday] }

pub fn date(text: Str) -> time.Date { time.Date.parse(text) else panic("that's a date") }

// Settings need a lunch that began at "Lunch by" to be over when the day ends. A minute after the
// start suits any day, however short, and no shop's days depend on that time.
pub fn with_work(settings: Settings, work: WorkWeek) -> Settings {
  Settings { ..settings, work, lunch_by: settings.start_minute + 1 }
}

// The day starts at 8:00, and a unit costs $6.
fn settings_for(work: WorkWeek) -> Settings {
  with_work(Settings { week_one: date("2027-03-01") }, work)
}

// No shop's id may be more than the number of shops.
pub fn saved_board(shops: [Shop], work: WorkWeek) -> SavedTerritory {
  SavedTerritory { shops, settings: settings_for(work), next_id: shops.size + 1 }
}

// It goes by way of its text, as it does from the browser's storage.
pub fn opened(saved: SavedTerritory) -> Territory {
  read_back = SavedTerritory.read(json.encode(saved)) else panic("it was just written")
  Territory.open(read_back) else panic("it isn't damaged")
}

pub fn board(shops: [Shop], work: WorkWeek) -> Territory { opened(saved_board(shops, work)) }

pub fn empty_board(work: WorkWeek) -> Territory { board([], work) }

pub fn sample_board() -> Territory { Territory.sample(settings_for(WorkWeek {})) }

pub fn set_work(edit territory: Territory, work: WorkWeek) {
  territory.set_settings(with_work(territory.settings, work))
}

pub fn import_rows(edit territory: Territory, rows: [Text]) {
  headings = "Name,Neighborhood,Units sold a week,Shelf space,Minutes a visit,Closed on,Visits"
  reading = spreadsheet.read("{headings}\n{rows.join("\n")}", territory.shops)
  expect reading.problems.is_empty()
  territory.save_shops(reading.shops)
}

// Rows for shops that only differ in their numbers, such as A1 to A9.
pub fn numbered(name: Str, count: Size, cells: Str) -> List<Text> {
  List.filled_by(count, at => "{name}{at + 1},{cells}")
}

pub fn is_booked(shop: Shop) -> Bool { shop.first_day is not none }

// They're in the order of the shops' ids.
pub fn first_days(territory: Territory) -> List<Day?> {
  territory.shops.sorted_by(shop => shop.id).map(shop => shop.first_day)
}

pub fn left_out_names(territory: Territory) -> List<Text> {
  territory.calendar().left_out().map(shop => Text(shop.name))
}

pub fn dollars_lost(territory: Territory) -> Int { territory.calendar().lost_units() * 6 }
