// A change of columns that's worth making. trades.stet searches for them, and this file decides,
// by comparing the whole calendar before and after.
import ./calendar { Calendar }
import ./cycle { Frequency }
import ./plan { is_plan }
import ./shop { Shop }

pub type Kind =
  | trade       // It saves sales, and takes no more time.
  | spare_time  // It saves sales, by using working hours that are free.
  | time_saver  // It loses no sales, and takes less time.

// `shop` is as it was, and `was_left_out` says that it had no visits then. The losses are in units.
pub data Move { shop: Shop, to: Frequency, was_left_out: Bool, lost_before: Int, lost_after: Int }

pub fn Move.is_demotion(self) -> Bool { not @was_left_out and @to.visits < @shop.frequency.visits }

pub type Suggestion {
  pub readonly kind: Kind,
  pub readonly saved_units: Int,
  pub readonly extra_minutes: Int,
  pub readonly moves: List<Move>,
  pub readonly after: Calendar,
}
  claim is_plan(@after.as_plan(), @after.work)
  claim @saved_units == @moves.sum(move => move.lost_before - move.lost_after)
  claim match @kind {
    :trade => @saved_units > 0 and @extra_minutes <= 0
    :spare_time => @saved_units > 0 and @extra_minutes > 0
    :time_saver => @saved_units == 0 and @extra_minutes < 0
  }

// The hours and the shops are the same, apart from columns and days. No shop goes off the calendar,
// and one that stays in its column keeps its days.
pub spec fn is_fair(before: Calendar, after: Calendar) -> Bool {
  after.work == before.work
    and after.shops.size == before.shops.size
    and every at, was in before.shops {
      now = after.shops[at]
      now == Shop { ..was, frequency: now.frequency, first_day: now.first_day }
        and (before.first_days[at] is none or after.first_days[at] is not none)
        and if now.frequency == was.frequency {
          before.first_days[at] is none or after.first_days[at] == before.first_days[at]
        } else {
          not was.is_locked
            and was.pinned_to is none
            and was.frequency != :unranked
            and after.first_days[at] is not none
        }
    }
}

// All that the page says of this suggestion is true of that calendar.
pub spec fn Suggestion.is_true_of(self, before: Calendar) -> Bool {
  is_fair(before, @after)
    and @saved_units == before.total_loss() - @after.total_loss()
    and @extra_minutes == @after.minutes() - before.minutes()
    and is_permutation(@moves, moves_among(before.shops.size, before, @after))
}

// Returns none unless `after` is fair, and better than `before`.
pub fn Suggestion.checked(before: Calendar, after: Calendar) -> Suggestion? {
  proved require is_plan(after.as_plan(), after.work)
  spec saved = before.total_loss() - after.total_loss()
  spec is_better = saved > 0 or saved == 0 and after.minutes() < before.minutes()
  claim (result is not none) == (is_fair(before, after) and is_better)
  claim if result is some(found) { identical(found.after, after) and found.is_true_of(before) }

  if after.work != before.work or after.shops.size != before.shops.size { return none }
  for at, was in before.shops {
    now = after.shops[at]
    if now != Shop { ..copy was, frequency: now.frequency, first_day: now.first_day } {
      return none
    }

    is_booked = after.first_days[at] is not none
    if before.first_days[at] is not none and not is_booked { return none }
    may_move = is_booked and not was.keeps_its_column() and was.frequency != :unranked
    keeps_days = before.first_days[at] is none or after.first_days[at] == before.first_days[at]
    if now.frequency == was.frequency and not keeps_days { return none }
    if now.frequency != was.frequency and not may_move { return none }
  }

  saved_units = before.lost_units() - after.lost_units()
  extra_minutes = after.minutes() - before.minutes()
  kind = try kind_of(saved_units, extra_minutes)
  Suggestion { kind, saved_units, extra_minutes, moves: moves_between(before, after), after }
}

fn kind_of(saved_units: Int, extra_minutes: Int) -> Kind? {
  if saved_units > 0 {
    return if extra_minutes <= 0 { :trade } else { :spare_time }
  }

  if saved_units == 0 and extra_minutes < 0 { :time_saver } else { none }
}

// A move for each of the first `count` shops that changes its column, or gains or loses its days.
spec fn moves_among(count: Int, before: Calendar, after: Calendar) -> List<Move> {
  require count <= before.shops.size and count <= after.shops.size

  range_list(0, count)
    .filter(
      at => after.shops[at].frequency != before.shops[at].frequency
        or (after.first_days[at] is none) != (before.first_days[at] is none)
    )
    .map(at => Move {
      shop: before.shops[at],
      to: after.shops[at].frequency,
      was_left_out: before.first_days[at] is none,
      lost_before: before.lost_units_at(at),
      lost_after: after.lost_units_at(at),
    })
}

// Demotions come last.
fn moves_between(before: Calendar, after: Calendar) -> List<Move> {
  proved require is_fair(before, after)
  claim is_permutation(result, moves_among(before.shops.size, before, after))
  claim result.sum(move => move.lost_before - move.lost_after)
    == before.total_loss() - after.total_loss()

  var moves = List<Move>()
  for at, shop in before.shops {
    invariant moves == moves_among(at, before, after)
    invariant moves.sum(move => move.lost_before - move.lost_after)
      == range_list(0, at).sum(done => before.lost_units_at(done))
        - range_list(0, at).sum(done => after.lost_units_at(done))

    to = after.shops[at].frequency
    was_left_out = before.first_days[at] is none
    if to == shop.frequency and was_left_out == (after.first_days[at] is none) { continue }
    lost_before = before.lost_units_at(at)
    moves.push(Move { shop, to, was_left_out, lost_before, lost_after: after.lost_units_at(at) })
  }

  moves.sorted_by(move => (move.is_demotion(), move.lost_after - move.lost_before))
}
