// A change of columns that's worth making. trades.stet searches for them, and this file decides,
// by comparing the whole calendar before and after.
import ./calendar { Calendar }
import ./cycle { Frequency }
import ./shop { Shop }

pub type Kind =
  | trade       // It saves sales, and takes no more time.
  | spare_time  // It saves sales, by using working hours that are free.
  | time_saver  // It loses no sales, and takes less time.

// `shop` is as it was, and `was_left_out` says that it had no visits then. The losses are in units.
pub data Move { shop: Shop, to: Frequency, was_left_out: Bool, lost_before: Int, lost_after: Int }

pub fn Move.is_demotion(self) -> Bool { not @was_left_out and @to.visits < @shop.frequency.visits }

pub type Suggestion {
  pub readonly kind: Kind,
  pub readonly saved_units: Int,
  pub readonly extra_minutes: Int,
  pub readonly moves: List<Move>,
  pub readonly after: Calendar,
}

// Returns none unless `after` is better than `before`.
pub fn Suggestion.checked(before: Calendar, after: Calendar) -> Suggestion? {
  require after.shops.size == before.shops.size
  spec saved = before.lost_units() - after.lost_units()
  spec extra = after.minutes() - before.minutes()
  claim if result is some(found) {
    identical(found.after, after)
      and found.saved_units == saved
      and found.extra_minutes == extra
      and match found.kind {
        :trade => saved > 0 and extra <= 0
        :spare_time => saved > 0 and extra > 0
        :time_saver => saved == 0 and extra < 0
      }
  }

  // It takes no shop off the calendar, and moves none that's locked.
  claim result is none or every at, shop in before.shops {
    (before.first_days[at] is none or after.first_days[at] is not none)
      and (not shop.is_locked or after.shops[at].frequency == shop.frequency)
  }

  for at, shop in before.shops {
    if before.first_days[at] is not none and after.first_days[at] is none { return none }
    if shop.is_locked and after.shops[at].frequency != shop.frequency { return none }
  }

  saved_units = before.lost_units() - after.lost_units()
  extra_minutes = after.minutes() - before.minutes()
  kind = try kind_of(saved_units, extra_minutes)
  Suggestion { kind, saved_units, extra_minutes, moves: moves_between(before, after), after }
}

fn kind_of(saved_units: Int, extra_minutes: Int) -> Kind? {
  if saved_units > 0 {
    return if extra_minutes <= 0 { :trade } else { :spare_time }
  }

  if saved_units == 0 and extra_minutes < 0 { :time_saver } else { none }
}

// Demotions come last.
fn moves_between(before: Calendar, after: Calendar) -> List<Move> {
  var moves = List<Move>()
  for at, shop in before.shops {
    to = after.shops[at].frequency
    was_left_out = before.first_days[at] is none
    if to == shop.frequency and was_left_out == (after.first_days[at] is none) { continue }
    lost_before = before.lost_units_at(at)
    moves.push(Move { shop, to, was_left_out, lost_before, lost_after: after.lost_units_at(at) })
  }

  moves.sorted_by(move => (move.is_demotion(), move.lost_after - move.lost_before))
}
