// All that's saved, and each change that the supervisor can make to it. A change that affects the
// calendar also brings the plan up to date.
import json { Json }
import time
import unicode
import ./calendar { Calendar }
import ./cycle { Day, Frequency }
import ./planning { repaired, replanned }
import ./sample
import ./shop { Name, Shop }
import ./suggestion { Suggestion }
import ./work_week { WorkWeek }

pub type Money = Decimal(2)
pub type Price = Money where 0.01 <= it <= 1_000_000, "must be from 0.01 to 1,000,000"
pub type ClockMinute = Int where 0 <= it < 24 * 60

pub data Settings {
  work: WorkWeek = WorkWeek {},
  start_minute: ClockMinute = 8 * 60,
  unit_price: Price = 6,
  currency: Text = "$",
  // Any date in a week 1. The cycle repeats before and after it.
  week_one: time.Date,
}

// The shops are in the order that the board shows them.
pub data Territory {
  shops: List<Shop> = [],
  settings: Settings,
  next_id: Int = 1,
  is_sample: Bool = false,
}

pub Territory is Json

pub fn Territory.sample(take settings: Settings) -> Territory {
  shops = sample.shops()
  var territory = Territory { shops, settings, next_id: shops.size + 1, is_sample: true }

  territory.replan()
  territory
}

// Returns none for saved text that's damaged. The text may lack days that its calendar shows, and
// those are filled in.
pub fn Territory.read(text: Str) -> Territory? {
  var found = try json.try_decode<Territory>(text)
  has_own_ids = Set.of(found.shops.map(shop => shop.id)).size == found.shops.size
  if not has_own_ids or found.shops.any(shop => shop.id >= found.next_id) { return none }
  found.shops = found.calendar().planned_shops()
  found
}

pub fn Territory.calendar(self) -> Calendar { Calendar(@shops, @settings.work) }

// The neighborhoods in the order that they were first entered, which dragging doesn't change.
pub fn Territory.neighborhoods(self) -> List<Name> {
  var names = List<Name>()
  for shop in @shops.sorted_by(shop => shop.id) {
    if not names.has(shop.neighborhood) { names.push(shop.neighborhood) }
  }

  names
}

// The shop that has this name in this neighborhood, however either is capitalized.
pub fn Territory.namesake(self, shop: Shop) -> Shop? {
  identity = identity_of(shop.name, shop.neighborhood)
  @shops.first_where(other => identity_of(other.name, other.neighborhood) == identity)
}

pub fn identity_of(name: Str, neighborhood: Str) -> (Text, Text) {
  (unicode.name_key(name), unicode.name_key(neighborhood))
}

// Replaces the shop that has this id. If there's none, it's added at the top of its column.
pub fn Territory.save_shop(edit self, shop: Shop) {
  if not @replace_shop(shop) { @shops.insert(0, @as_new(shop)) }
  @repair()
}

// Does the same for a file's shops, but adds new ones at the bottom.
pub fn Territory.save_shops(edit self, shops: [Shop]) {
  is_first_plan = @has_no_plan()
  for shop in shops {
    if not @replace_shop(shop) { @shops.push(@as_new(shop)) }
  }

  if is_first_plan { @replan() } else { @repair() }
}

pub fn Territory.clear(edit self) { (@shops, @is_sample) = ([], false) }

// Returns false if no shop has this id. The shop keeps its day, unless what decided that has
// changed.
fn Territory.replace_shop(edit self, shop: Shop) -> Bool {
  at = @shops.find_where(other => other.id == shop.id) else return false
  was = copy @shops[at]
  neighborhood = @spelling_of(shop)
  keeps_day = shop.frequency == was.frequency
    and neighborhood == was.neighborhood
    and shop.call_minutes <= was.call_minutes
  @shops[at] = Shop {
    ..shop,
    neighborhood,
    first_day: if keeps_day { was.first_day } else { none },
  }

  true
}

fn Territory.as_new(edit self, shop: Shop) -> Shop {
  @next_id += 1
  Shop { ..shop, id: @next_id - 1, neighborhood: @spelling_of(shop), first_day: none }
}

// "old town" joins "Old Town", or the two would be planned as different places.
fn Territory.spelling_of(self, shop: Shop) -> Name {
  key = unicode.name_key(shop.neighborhood)
  neighbor: read Shop? =
    @shops.first_where(other => other.id != shop.id and unicode.name_key(other.neighborhood) == key)
  neighbor?.neighborhood else shop.neighborhood
}

pub fn Territory.remove_shop(edit self, id: Int) {
  @shops.retain(shop => shop.id != id)
  if @shops.is_empty() { @is_sample = false }
  @repair()
}

// Puts a shop in a column, just above the shop `before`, or else at the bottom.
pub fn Territory.move_shop(edit self, id: Int, to: Frequency, before: Int?) {
  var shop = @shops.remove(@shops.find_where(it => it.id == id) else return)
  changes_column = shop.frequency != to
  if changes_column { (shop.frequency, shop.first_day) = (to, none) }
  @shops.insert(@shops.find_where(it => it.id == before) else @shops.size, shop)
  if changes_column { @repair() }
}

// Gives each shop that isn't ranked the column that its shelf calls for.
pub fn Territory.rank_the_rest(edit self) {
  is_first_plan = @has_no_plan()
  for edit shop in @shops {
    if shop.frequency == :unranked and not shop.is_locked {
      shop.frequency = shop.needed_frequency()
    }
  }

  if is_first_plan { @replan() } else { @repair() }
}

pub fn Territory.sort_by_loss(edit self) {
  calendar = @calendar()
  losses = List.filled_by(@shops.size, at => (calendar.lost_units_at(at), @shops[at]))
  @shops = losses.sorted_by(((lost, _)) => -lost).map(((_, shop)) => shop)
}

pub fn Territory.set_settings(edit self, settings: Settings) {
  changes_work = settings.work != @settings.work
  @settings = settings
  if changes_work { @replan() }
}

pub fn Territory.replan(edit self) { @shops = replanned(@shops, @settings.work) }

pub fn Territory.apply(edit self, found: Suggestion) { @shops = found.after.planned_shops() }

// Nobody has a day to keep, so a full search can't upset anyone.
fn Territory.has_no_plan(self) -> Bool { @shops.all(shop => shop.first_day is none) }

fn Territory.repair(edit self) { @shops = repaired(@shops, @settings.work) }

// The date of a day in the cycle that `today` is in.
pub fn Settings.date_of(self, day: Day, today: time.Date) -> time.Date? {
  today.plus_days(day - @day_of(today))
}

pub fn Settings.day_of(self, date: time.Date) -> Day {
  (time.days_between(@week_one, date) + @week_one.weekday() - 1).floor_mod(cycle.days)
}
