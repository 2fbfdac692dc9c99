// The days of a shop's visits, and the words for them.
import json { Json }
import ./calendar { is_due }
import ./cycle { Day, Frequency, week_of, weekday_of }
import ./shop { Shop }

// All of a shop's visits.
pub data Slot { frequency: Frequency, first: Day }

pub Slot is Json

pub fn Slot.has(self, day: Day) -> Bool { is_due(@frequency, @first, day) }

// Whether a shop in that column can have these days.
pub fn Slot.is_possible(self) -> Bool { @frequency != :unranked and @first < @frequency.gap() }

// The days that are saved for a shop.
pub fn slot_of(shop: Shop) -> Slot? {
  Slot { frequency: shop.frequency, first: try shop.first_day }
}

pub fn pin_of(shop: Shop) -> Slot? {
  Slot { frequency: shop.frequency, first: try shop.pinned_to }
}

// The days of a column that include this one.
pub fn slot_with(day: Day, frequency: Frequency) -> Slot {
  claim result.frequency == frequency and (frequency == :unranked or result.has(day))

  Slot { frequency, first: day % frequency.gap() }
}

// All the days that a column allows, a weekday at a time.
pub fn slots_in(frequency: Frequency) -> List<Slot> {
  List
    .filled_by(cycle.days, first => Slot { frequency, first })
    .filter(slot => slot.is_possible())
    .sorted_by(slot => slot.first % 7)
}

pub fn Slot.label(self) -> Text {
  (weekday, week) = (weekday_of(@first).short, week_of(@first))
  match @frequency {
    :weekly => "Every {weekday}"
    :fortnightly => "{weekday}, wk {week} & {week + 2}"
    else => "{weekday}, wk {week}"
  }
}
