// The ways to visit a shop less often, which free the time for a trade.
import ./calendar { Calendar }
import ./cycle
import ./slot { Slot }

pub const max_demotions_in_a_trade = 3

// `loss` is in units, and `minutes` is the time in calls that's freed.
pub data Demotion { at: Size, slot: Slot, loss: Int, minutes: Int }

// Those that lose the least for each minute come first. A demoted shop keeps some of its own days.
pub fn demotions_in(calendar: Calendar) -> List<Demotion> {
  var found = List<Demotion>()
  for at, shop in calendar.shops {
    first = calendar.first_days[at] else continue
    for to in cycle.ranked {
      if shop.keeps_its_column() or to.visits >= shop.frequency.visits { continue }
      loss = shop.lost_units(to) - shop.lost_units(shop.frequency)
      minutes = (shop.frequency.visits - to.visits) * shop.call_minutes
      for day in first..to.gap() by shop.frequency.gap() {
        found.push(Demotion { at, slot: Slot { frequency: to, first: day }, loss, minutes })
      }
    }
  }

  found.sorted_by(it => (it.loss * 1000 / it.minutes, -it.minutes))
}
