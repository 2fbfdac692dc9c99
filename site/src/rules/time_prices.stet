// The least that it could cost to free some time by demotions. That's far quicker to look up than a
// trade is to search for, so thousands of hopeless promotions can be ruled out at every change.
import ./cycle
import ./demotions { Demotion, max_demotions_in_a_trade }
import ./workload { Workload }

// No demotions free this many minutes for a smaller loss.
data Price { minutes: Int, loss: Int }

// In each list, both the minutes and the losses rise.
pub type TimePrices { on_day: List<List<Price>>, in_all: List<Price> }

pub fn TimePrices.new(load: Workload, donors: [Demotion]) -> TimePrices {
  var on_day = List.filled(cycle.days, Map<Int, Int>()), in_all = Map<Int, Int>()
  for donor in donors {
    usual = load.slots[donor.at] else panic("only a booked shop is demoted")
    var freed = 0
    for day in usual.first..cycle.days by usual.frequency.gap() {
      if donor.slot.has(day) { continue }
      minutes = load.most_freed(donor.at, day, max_demotions_in_a_trade)
      offer(edit on_day[day], minutes, donor.loss)
      freed += minutes
    }

    offer(edit in_all, freed, donor.loss)
  }

  TimePrices { on_day: on_day.map(combined), in_all: combined(in_all) }
}

// It's only false if no demotions that lose less than `gain` could end the draft's overtime, and
// bring it within `budget` minutes.
pub fn TimePrices.could_pay(self, load: Workload, budget: Int, gain: Int) -> Bool {
  buys(@in_all, load.minutes.sum() - budget, gain)
    and every day in 0..cycle.days { buys(@on_day[day], load.overtime_on(day), gain) }
}

fn buys(prices: [Price], minutes: Int, gain: Int) -> Bool {
  if minutes <= 0 { return true }
  enough = prices.partition_point(it => it.minutes < minutes)
  enough < prices.size and prices[enough].loss < gain
}

fn offer(edit losses: Map<Int, Int>, minutes: Int, loss: Int) {
  edit least = losses.get_or_insert(minutes, loss)
  least = min(least, loss)
}

// The prices for a whole trade, given those for one demotion. Any of them may count several times.
fn combined(losses: Map<Int, Int>) -> List<Price> {
  singles = worthwhile(losses)
  var prices = copy singles
  for _ in 1..max_demotions_in_a_trade {
    var more = copy losses
    for some_time in prices {
      for single in singles {
        offer(edit more, some_time.minutes + single.minutes, some_time.loss + single.loss)
      }
    }

    prices = worthwhile(more)
  }

  prices
}

// Leaves out any price at which more time can be had.
fn worthwhile(losses: Map<Int, Int>) -> List<Price> {
  offers = losses.map((minutes, loss) => Price { minutes, loss })
  var prices = List<Price>()
  for price in offers.sorted_by(it => (it.loss, -it.minutes)) {
    if price.minutes > (prices.last()?.minutes else 0) { prices.push(price) }
  }

  prices
}
