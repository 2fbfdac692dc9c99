// The territory as it's saved in this browser, and what follows from it. Views change it only
// through `change`, so every change can be undone.
import locale
import storage
import time
import extra/undo { History }
import widgets/toasts
import ./rules/card { cards_of }
import ./rules/pins { names_of, unpinned_by_column }
import ./rules/saved_territory { SavedTerritory }
import ./rules/settings { Settings }
import ./rules/territory { Territory }

const unpinned_names_shown = 10

pub var today = local_today()
var first_settings = Settings { week_one: local_today() }
var history = History<Territory>.new(max_steps: 100)

// Undo would erase another tab's work, so the history ends at such a change.
live store = storage.slot(
  "territory",
  SavedTerritory { settings: @first_settings },
  from_text: SavedTerritory.read,
  on.outside_change: @history.clear(),
)

// The sample stands in until something is saved.
pub live territory = match @store.found {
  some(saved) => Territory.open(saved) else panic("nothing that's damaged is read or saved")
  none => Territory.sample(@first_settings)
}

pub live settings = @territory.settings
pub live calendar = @territory.calendar()
pub live cards = cards_of(@calendar)
pub live neighborhoods = @territory.neighborhoods()
pub live can_undo = @history.can_undo()
pub live can_redo = @history.can_redo()
pub live is_unreadable = @store.is_unreadable

fn local_today() -> time.Date { locale.local_date(Clock.now()) else time.date(Clock.now()) }

task follow_the_date {
  loop {
    await sleep(10m)
    @today = local_today()
  }
}

// A tab that the browser has frozen misses other tabs' saves. If this one has, it shows the newer
// board, says so and returns false.
fn check_is_current() -> Bool {
  shown = copy @store.found
  @store.read_again()
  if @store.found == shown { return true }
  @history.clear()
  toasts.show("Another tab had changed the board. Look it over, and try again.", kind: :warning)
  false
}

// Returns false, and changes nothing, if the board that was shown is out of date. A change that
// fails changes nothing either.
pub fn change<E>(make_change: fn(edit Territory) fails E) -> ignorable Bool {
  if not check_is_current() { return false }
  var changed = copy @territory
  make_change(edit changed)
  if changed == @territory { return true }
  @history.record(@territory)
  @store.set(changed.saved())
  true
}

// Does the same, and says if a new column has unpinned any shop.
pub fn change_shops<E>(make_change: fn(edit Territory) fails E) -> ignorable Bool {
  before = copy @territory.shops
  if not change(make_change) { return false }
  unpinned = unpinned_by_column(@territory.shops, before)
  if unpinned.size == 1 {
    toasts.show("{unpinned[0].name} was unpinned, since its column changed.", kind: :warning)
  } else if unpinned.size > 1 {
    more = if unpinned.size > unpinned_names_shown { ", …" } else { "." }
    names = names_of(unpinned[..min(unpinned.size, unpinned_names_shown)])
    toasts.show(
      "{unpinned.size} shops were unpinned, since their columns changed: {names}{more}",
      kind: :warning,
    )
  }

  true
}

pub fn undo() {
  if not check_is_current() { return }
  var earlier = copy @territory
  if @history.undo(edit earlier) { @store.set(earlier.saved()) }
}

pub fn redo() {
  if not check_is_current() { return }
  var later = copy @territory
  if @history.redo(edit later) { @store.set(later.saved()) }
}
