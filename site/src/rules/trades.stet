// Searches for promotions, and for demotions that would free the time for them.
import ./calendar { Calendar }
import ./cycle
import ./demotions { Demotion, demotions_in, max_demotions_in_a_trade }
import ./slot { Slot }
import ./suggestion { Suggestion }
import ./time_prices { TimePrices }
import ./workload { Workload, slots_for }

const max_suggestions = 6

// These keep a search quick. None counts a promotion that no trade can make, or enough of those
// would hide the rest.
const max_trades_to_pass_over = 24
const max_trades_to_combine = 150
const max_demotions_to_try = 150
const evening_passes = 3

// `gain` is in units, and `minutes` is the time in calls that's added.
data Promotion { at: Size, slots: List<Slot>, gain: Int, minutes: Int }

// The new slots for a promotion, for demotions, or for both. `cost` is the draft's, with those
// made.
data Trade { changes: List<(Size, Slot)>, loss: Int = 0, cost: Int = 0 }

// A search for trades, in which no shop changes its column twice.
type Search {
  load: Workload,
  // The minutes that the route takes now, which a trade mustn't add to.
  budget: Int,
  // Those that are still to be tried, with the best last.
  promotions: List<Promotion>,
  // The demotions of the shops that haven't been moved.
  donors: List<Demotion>,
  moved: List<Size> = [],
  prices: TimePrices,
}

// The best few suggestions. Each stands by itself, and no two change the same shop's column.
pub fn suggest(calendar: Calendar) -> List<Suggestion> {
  claim every it in result { it.is_true_of(calendar) }

  var search = Search(calendar)
  var found = search.suggest_promotions(calendar)
  if found.size < max_suggestions {
    found.append(search.suggest_demotions(calendar, max_suggestions - found.size))
  } else if found.all(it => it.kind != :trade) {
    // Spare time has filled the list, so its last place goes to a trade, if there's one.
    if search.suggest_a_trade(calendar) is some(trade) { found[max_suggestions - 1] = trade }
  }

  found.sorted_by(it => (Int(it.kind), -it.saved_units))
}

// Each is paid for by demotions if it can be, and otherwise out of spare time.
fn Search.suggest_promotions(edit self, calendar: Calendar) -> List<Suggestion> {
  claim every it in result { it.is_true_of(calendar) }

  var found = List<Suggestion>()
  while found.size < max_suggestions and @next_promotion() is some(promotion) {
    trade = @trade_for(promotion) else (@spare_time_for(promotion, calendar) else continue)
    found.push(@checked_alone(trade, calendar) else continue)
    @set_aside(trade)
  }

  found
}

// Up to `count` of those that lose nothing.
fn Search.suggest_demotions(edit self, calendar: Calendar, count: Int) -> List<Suggestion> {
  claim every it in result { it.is_true_of(calendar) }

  var found = List<Suggestion>()
  for donor in @donors.filter(it => it.loss == 0) {
    if found.size == count { break }
    if @moved.has(donor.at) { continue }
    demotion = Trade { changes: [(donor.at, donor.slot)] }
    found.push(@checked_alone(demotion, calendar) else continue)
    @set_aside(demotion)
  }

  found
}

// The next that takes no more time. One is passed over if a shop that was left out would take the
// time that it frees.
fn Search.suggest_a_trade(edit self, calendar: Calendar) -> Suggestion? {
  claim if result is some(found) { found.is_true_of(calendar) }

  var passed_over = 0
  while passed_over < max_trades_to_pass_over and @next_promotion() is some(promotion) {
    trade = @trade_for(promotion) else continue
    suggestion = @checked_alone(trade, calendar) else continue
    if suggestion.kind == :trade { return suggestion }
    passed_over += 1
  }

  none
}

// As many trades as it can find, made together. Time that one leaves over goes to the next.
pub fn trade_all(calendar: Calendar) -> Suggestion? {
  claim if result is some(all) { all.is_true_of(calendar) and all.kind == :trade }
  claim if result is some(all) { all.after.minutes() <= calendar.minutes() }

  // The calendar books any shop that has room, so one that was left out may take the time that a
  // trade frees, and more. Then the latest trades are given up.
  for load in reverse successive_trades(calendar) {
    if checked(calendar, load) is some(all) and all.kind == :trade {
      return evened_out(all, calendar)
    }
  }

  // Even the first one overran, but another that's listed may not.
  suggest(calendar).first_where(it => it.kind == :trade)
}

// Each trade was placed before the later ones were known, so together they can leave some days
// hours longer than others. The shops that change their column get another choice of day.
fn evened_out(all: Suggestion, before: Calendar) -> Suggestion {
  var load = Workload.of(all.after)
  for _ in 0..evening_passes {
    for at, shop in all.after.shops {
      if shop.frequency == before.shops[at].frequency { continue }
      load.move_to_cheapest(at, slots_for(shop, shop.frequency, before.work), before.minutes())
    }
  }

  even = checked(before, load) else return all
  if even.kind == :trade and even.saved_units >= all.saved_units { even } else { all }
}

// The draft after one trade, after two, and so on.
fn successive_trades(calendar: Calendar) -> List<Workload> {
  var search = Search(calendar), drafts = List<Workload>()
  while drafts.size < max_trades_to_combine and search.next_promotion() is some(promotion) {
    trade = search.trade_for(promotion) else continue
    search.go_on_from(trade)
    drafts.push(search.load)
  }

  drafts
}

fn Search.new(calendar: Calendar) -> Search {
  (load, donors) = (Workload.of(calendar), demotions_in(calendar))
  prices = TimePrices(load, donors)
  var promotions = promotions_in(calendar)
  promotions.reverse()
  Search { load, budget: calendar.minutes(), promotions, donors, prices }
}

// The best that's still to be tried, of a shop that hasn't been moved.
fn Search.next_promotion(edit self) -> Promotion? {
  loop {
    promotion = try @promotions.pop()
    if not @moved.has(promotion.at) { return promotion }
  }
}

// The cheapest way for demotions to pay for a promotion.
fn Search.trade_for(edit self, promotion: Promotion) -> Trade? {
  hopeful = promotion.within(@prices, edit @load, @budget)
  best_trade(edit @load, hopeful, @donors, @budget)
}

// The cheapest way to make a promotion with no demotions, in working hours that are free.
fn Search.spare_time_for(edit self, promotion: Promotion, calendar: Calendar) -> Trade? {
  if not @load.could_move(promotion.at, promotion.slots) { return none }
  best_trade(edit @load, promotion, [], calendar.work.capacity())
}

// No later trade changes these shops' columns.
fn Search.set_aside(edit self, trade: Trade) {
  @moved.extend(trade.changes.map(it => it.0))
  @donors.retain(donor => not trade.moves(donor.at))
}

// Makes a trade in the draft, so that later ones are made on top of it.
fn Search.go_on_from(edit self, trade: Trade) {
  @set_aside(trade)
  trade.make(edit @load)
  @prices = TimePrices(@load, @donors)
}

// What a trade would do by itself. The draft stays as it is.
fn Search.checked_alone(self, trade: Trade, calendar: Calendar) -> Suggestion? {
  var draft = copy @load
  trade.make(edit draft)
  checked(calendar, draft)
}

fn checked(calendar: Calendar, load: Workload) -> Suggestion? {
  claim if result is some(found) { found.is_true_of(calendar) }

  Suggestion.checked(calendar, Calendar(load.proposal(calendar.shops), calendar.work))
}

// Those that save the most for each minute come first. For a shop that was left out, any column
// that it fits in counts as a promotion.
fn promotions_in(calendar: Calendar) -> List<Promotion> {
  var found = List<Promotion>()
  for at, shop in calendar.shops {
    if shop.frequency == :unranked { continue }
    visits = if calendar.first_days[at] is none { 0 } else { shop.frequency.visits }
    for to in cycle.ranked {
      gain = calendar.lost_units_at(at) - shop.lost_units(to)
      is_allowed = if shop.keeps_its_column() {
        to == shop.frequency
      } else {
        to.visits <= shop.needed_frequency().visits
      }

      if gain <= 0 or not is_allowed { continue }
      minutes = (to.visits - visits) * shop.call_minutes
      found.push(Promotion { at, slots: slots_for(shop, to, calendar.work), gain, minutes })
    }
  }

  found.retain(it => not it.slots.is_empty())
  found.sort_by(it => (-it.gain * 1000 / it.minutes, -it.gain))
  found
}

// The promotion, with only the slots that demotions might pay for. It leaves the draft as it was.
fn Promotion.within(self, prices: TimePrices, edit load: Workload, budget: Int) -> Promotion {
  usual = copy load.slots[@at]
  var slots = List<Slot>()
  for slot in @slots {
    load.set(@at, slot)
    if prices.could_pay(load, budget, @gain) { slots.push(slot) }
  }

  load.set(@at, usual)
  Promotion { ..self, slots }
}

// The cheapest way to make a promotion with no overtime, and no more than `budget` minutes in all.
// Most promotions have none, so they're tried in the draft itself, which is then left as it was.
fn best_trade(
  edit load: Workload,
  promotion: Promotion,
  donors: [Demotion],
  budget: Int,
) -> Trade? {
  if promotion.slots.is_empty() { return none }
  var affordable = donors.filter(donor => donor.loss < promotion.gain)
  affordable.truncate(max_demotions_to_try)
  var trades = List<Trade>()
  for slot in promotion.slots {
    var trade = Trade { changes: [(promotion.at, slot)] }
    var usual: List<(Size, Slot?)> = [(promotion.at, load.slots[promotion.at])]
    load.set(promotion.at, slot)
    while trade.changes.size <= max_demotions_in_a_trade and trade.loss < promotion.gain {
      donor = best_donor(load, affordable, trade, budget) else break
      usual.push((donor.at, load.slots[donor.at]))
      load.set(donor.at, donor.slot)
      trade.changes.push((donor.at, donor.slot))
      trade.loss += donor.loss
    }

    if trade.loss < promotion.gain and load.overtime() == 0 and load.minutes.sum() <= budget {
      trades.push(Trade { ..trade, cost: load.cost() })
    }

    for (at, was) in usual { load.set(at, was) }
  }

  trades.min_by(trade => (trade.loss, trade.changes.size, trade.cost))
}

// The demotion that loses the least for each minute by which it helps, and then leaves the days
// most even. There's none if no more time has to be freed.
fn best_donor(load: Workload, donors: [Demotion], trade: Trade, budget: Int) -> Demotion? {
  over_budget = max(0, load.minutes.sum() - budget)
  var best: Demotion? = none, least = (0, 0, 0)
  for donor in donors {
    relief = load.relief(donor.at, donor.slot)
    helped = relief.overtime + min(relief.minutes, over_budget)
    if helped == 0 { continue }
    rank = (donor.loss * 1000 / helped, -helped, -relief.cost)
    if (best is none or rank < least) and not trade.moves(donor.at) {
      (best, least) = (donor, rank)
    }
  }

  best
}

fn Trade.moves(self, shop: Size) -> Bool { @changes.any(((at, _)) => at == shop) }

fn Trade.make(self, edit load: Workload) {
  for (at, slot) in @changes { load.set(at, slot) }
}
