import ./helpers { ShopSketch, WeekSketch, mondays_only, shop_in, shops_from, work_from }

test "a draft agrees with the calendar on each day's length and on what fits" (
  sketches: List<ShopSketch>,
  week: WeekSketch,
) {
  (shops, work) = (shops_from(sketches), work_from(week))
  calendar = Calendar(shops, work)
  load = Workload.of(calendar)
  expect load.minutes == calendar.rounds.map(round => round.minutes)
  expect Calendar(load.proposal(shops), work).first_days == calendar.first_days
  for at, shop in shops {
    for slot in slots_for(shop, shop.frequency, work) {
      expect (load.added_cost(at, slot) is not none) == calendar.has_room(shop, slot.first)
    }
  }
}

test "a shop costs what was quoted, and taking it off gives that back" (
  sketches: List<ShopSketch>,
  week: WeekSketch,
) {
  var load = Workload.of(Calendar(shops_from(sketches), work_from(week)))
  for at in 0..sketches.size {
    slot = copy (load.slots[at] else continue)
    with_it = load.cost()
    load.set(at, none)
    expect load.added_cost(at, slot) == with_it - load.cost()
  }

  expect load.cost() == 0
}

test "a draft counts its overtime" {
  var load =
    Workload.empty([shop_in("Harbor", 0, :weekly), shop_in("Hill", 1, :weekly)], mondays_only(60))
  load.set(0, Slot { frequency: :weekly, first: 0 })
  expect load.overtime() == 0 and not load.is_on_overlong_day(0)
  load.set(1, Slot { frequency: :fortnightly, first: 7 })
  expect load.overtime() == 20 and load.is_on_overlong_day(0)
}
