// A shop, and the sales that it loses when its shelf runs empty between visits.
import json { Json }
import ./cycle { Day, Frequency, Weekday }

pub type Name = Text where it.size > 0
pub type Units = Int where 0 <= it <= 100_000
pub type CallMinutes = Int where 1 <= it <= 480

// A shop has this id until the board gives it one of its own.
pub const new_id = 0

pub data Shop {
  key id: Int,
  name: Name,
  neighborhood: Name,
  weekly_sales: Units,
  shelf: Units,
  call_minutes: CallMinutes = 15,
  closed: List<Weekday> = [],
  frequency: Frequency = :unranked,
  // The supervisor wants it to stay in its column, so no suggestion moves it.
  is_locked: Bool = false,
  // The day that the planner proposes for its first visit. The calendar has the last word.
  first_day: Day? = none,
  // The day that the supervisor has promised for its first visit.
  pinned_to: Day? = none,
}

pub Shop is Json

pub fn Shop.is_pinned(self) -> Bool { @pinned_to is not none }

// It's on its pinned days, if it has any.
pub fn Shop.has_its_pin(self) -> Bool { @pinned_to is none or @first_day == @pinned_to }

pub fn Shop.keeps_its_column(self) -> Bool { @is_locked or @is_pinned() }

// The units that customers ask for in one cycle.
pub fn Shop.demand(self) -> Int { @weekly_sales * cycle.weeks }

// The units that go unsold in one cycle. Each visit fills the shelf, which then sells at a steady
// rate until it's empty. With no visits, every sale is lost.
pub fn Shop.lost_units(self, frequency: Frequency) -> Int {
  spec demand_between_visits = @weekly_sales * frequency.gap() / 7
  claim frequency == :unranked
    or result == frequency.visits * max(0, demand_between_visits - @shelf)
  claim frequency != :unranked or result == @demand()
  claim 0 <= result <= @demand()

  max(0, @demand() - frequency.visits * @shelf)
}

// What it loses with the days that are saved for it. If it has none, it gets no visits.
pub fn Shop.planned_loss(self) -> Int {
  if @first_day is none { @demand() } else { @lost_units(@frequency) }
}

pub proof fn more_visits_never_lose_more(shop: Shop, fewer: Frequency, more: Frequency) {
  claim if fewer.visits <= more.visits { shop.lost_units(more) <= shop.lost_units(fewer) }
}

// The whole days that a full shelf lasts, or none if the shop sells nothing.
pub fn Shop.shelf_days(self) -> Int? {
  if @weekly_sales == 0 { none } else { @shelf * 7 / @weekly_sales }
}

// The column with the fewest visits that loses no more than weekly visits would.
pub fn Shop.needed_frequency(self) -> Frequency {
  claim result != :unranked and @lost_units(result) == @lost_units(:weekly)
  claim every other: Frequency {
    if 0 < other.visits < result.visits { @lost_units(other) > @lost_units(result) }
  }

  least = @lost_units(:weekly)
  if @lost_units(:monthly) == least { return :monthly }
  if @lost_units(:fortnightly) == least { :fortnightly } else { :weekly }
}
