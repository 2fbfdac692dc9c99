// Searches for promotions, and for demotions that would free the time for them.
import ./calendar { Calendar }
import ./cycle { Frequency }
import ./slot { Slot }
import ./suggestion { Suggestion }
import ./workload { Workload, slots_for }

const max_suggestions = 6

// These keep a search to a fraction of a second, however many shops there are.
const max_promotions_to_make_room_for = 24
const max_promotions_to_combine = 150
const max_demotions_to_try = 150
const max_demotions_in_a_trade = 3
const evening_passes = 3

// `gain` and `loss` are in units, and `minutes` is the time in calls that's added or freed.
data Promotion { at: Size, slots: List<Slot>, gain: Int, minutes: Int }
data Demotion { at: Size, slot: Slot, loss: Int, minutes: Int }

// A draft in which a promotion has been made, and perhaps some demotions.
data Trade { load: Workload, moved: List<Size>, loss: Int = 0 }

// The best few suggestions. Each stands by itself, and no two change the same shop's column.
pub fn suggest(calendar: Calendar) -> List<Suggestion> {
  claim every it in result { it.is_true_of(calendar) }

  var load = Workload.of(calendar)
  var found = List<Suggestion>(), moved = List<Size>(), donors = demotions(calendar)
  for rank, promotion in promotions(calendar) {
    if found.size == max_suggestions { break }
    if moved.has(promotion.at) { continue }
    is_worth_trying =
      rank < max_promotions_to_make_room_for or load.could_move(promotion.at, promotion.slots)
    if not is_worth_trying { continue }
    trade = (best_trade(load, promotion, donors, calendar.minutes())
        else best_trade(load, promotion, [], calendar.work.capacity()))
      else continue
    found.push(checked(calendar, trade.load) else continue)
    moved.extend(trade.moved)
    donors.retain(donor => not moved.has(donor.at))
  }

  for donor in donors {
    if found.size == max_suggestions { break }
    if donor.loss > 0 or moved.has(donor.at) { continue }
    var lighter = copy load
    lighter.set(donor.at, donor.slot)
    found.push(checked(calendar, lighter) else continue)
    moved.push(donor.at)
  }

  found.sorted_by(it => (Int(it.kind), -it.saved_units))
}

// As many trades as it can find, made together. Time that one leaves over goes to the next.
pub fn trade_all(calendar: Calendar) -> Suggestion? {
  claim if result is some(all) { all.is_true_of(calendar) and all.kind == :trade }
  claim if result is some(all) { all.after.minutes() <= calendar.minutes() }

  // The calendar books any shop that has room, so one that was left out may take the time that a
  // trade frees, and more. Then the latest trades are given up.
  for load in reverse successive_trades(calendar) {
    if checked(calendar, load) is some(all) and all.kind == :trade {
      return evened_out(all, calendar)
    }
  }

  // Even the first one overran, but another that's listed may not.
  suggest(calendar).first_where(it => it.kind == :trade)
}

// Each trade was placed before the later ones were known, so together they can leave some days
// hours longer than others. The shops that change their column get another choice of day.
fn evened_out(all: Suggestion, before: Calendar) -> Suggestion {
  var load = Workload.of(all.after)
  for _ in 0..evening_passes {
    for at, shop in all.after.shops {
      if shop.frequency == before.shops[at].frequency { continue }
      load.move_to_cheapest(at, slots_for(shop, shop.frequency, before.work), before.minutes())
    }
  }

  even = checked(before, load) else return all
  if even.kind == :trade and even.saved_units >= all.saved_units { even } else { all }
}

// The draft after one trade, after two, and so on.
fn successive_trades(calendar: Calendar) -> List<Workload> {
  var load = Workload.of(calendar), moved = List<Size>(), donors = demotions(calendar)
  var drafts = List<Workload>()
  for rank, promotion in promotions(calendar) {
    if rank == max_promotions_to_combine { break }
    if moved.has(promotion.at) { continue }
    trade = best_trade(load, promotion, donors, calendar.minutes()) else continue
    moved.extend(trade.moved)
    donors.retain(donor => not moved.has(donor.at))
    load = trade.load
    drafts.push(load)
  }

  drafts
}

fn checked(calendar: Calendar, load: Workload) -> Suggestion? {
  claim if result is some(found) { found.is_true_of(calendar) }

  Suggestion.checked(calendar, Calendar(load.proposal(calendar.shops), calendar.work))
}

// Those that save the most for each minute come first. For a shop that was left out, any column
// that it fits in counts as a promotion.
fn promotions(calendar: Calendar) -> List<Promotion> {
  var found = List<Promotion>()
  for at, shop in calendar.shops {
    if shop.frequency == :unranked { continue }
    visits = if calendar.first_days[at] is none { 0 } else { shop.frequency.visits }
    for to in cycle.ranked {
      gain = calendar.lost_units_at(at) - shop.lost_units(to)
      is_allowed = if shop.keeps_its_column() {
        to == shop.frequency
      } else {
        to.visits <= shop.needed_frequency().visits
      }

      if gain <= 0 or not is_allowed { continue }
      minutes = (to.visits - visits) * shop.call_minutes
      found.push(Promotion { at, slots: slots_for(shop, to, calendar.work), gain, minutes })
    }
  }

  found.retain(it => not it.slots.is_empty())
  found.sort_by(it => (-it.gain * 1000 / it.minutes, -it.gain))
  found
}

// Those that lose the least for each minute come first. A demoted shop keeps some of its own days.
fn demotions(calendar: Calendar) -> List<Demotion> {
  var found = List<Demotion>()
  for at, shop in calendar.shops {
    first = calendar.first_days[at] else continue
    for to in cycle.ranked {
      if shop.keeps_its_column() or to.visits >= shop.frequency.visits { continue }
      loss = shop.lost_units(to) - shop.lost_units(shop.frequency)
      minutes = (shop.frequency.visits - to.visits) * shop.call_minutes
      for day in first..to.gap() by shop.frequency.gap() {
        found.push(Demotion { at, slot: Slot { frequency: to, first: day }, loss, minutes })
      }
    }
  }

  found.sorted_by(it => (it.loss * 1000 / it.minutes, -it.minutes))
}

// The cheapest way to make a promotion with no overtime, and no more than `budget` minutes in all.
fn best_trade(load: Workload, promotion: Promotion, donors: [Demotion], budget: Int) -> Trade? {
  var affordable = donors.filter(donor => donor.loss < promotion.gain)
  affordable.truncate(max_demotions_to_try)
  trades = promotion.slots.filter_map(slot => {
    var trade = Trade { load, moved: [promotion.at] }
    trade.load.set(promotion.at, slot)
    while shortfall(trade.load, budget) > 0 {
      if trade.moved.size > max_demotions_in_a_trade { return none }
      trade.demote(try trade.best_donor(affordable, budget))
    }

    if trade.loss < promotion.gain { some(trade) } else { none }
  })

  trades.min_by(trade => (trade.loss, trade.moved.size, trade.load.cost()))
}

// The minutes that still have to be freed.
fn shortfall(load: Workload, budget: Int) -> Int {
  load.overtime() + max(0, load.minutes.sum() - budget)
}

// The demotion that loses the least for each minute by which it helps, and then leaves the days
// most even. It leaves the trade as it was.
fn Trade.best_donor(edit self, donors: [Demotion], budget: Int) -> Demotion? {
  needed = shortfall(@load, budget)
  var ranked = List<((Int, Int, Int), Demotion)>()
  for donor in donors {
    if @moved.has(donor.at) { continue }
    usual = copy @load.slots[donor.at]
    @load.set(donor.at, donor.slot)
    helped = needed - shortfall(@load, budget)
    if helped > 0 {
      ranked.push(((donor.loss * 1000 / helped, -helped, @load.cost()), donor))
    }

    @load.set(donor.at, usual)
  }

  ranked.min_by(((rank, _)) => rank).map(((_, donor)) => donor)
}

fn Trade.demote(edit self, donor: Demotion) {
  @load.set(donor.at, donor.slot)
  @moved.push(donor.at)
  @loss += donor.loss
}
