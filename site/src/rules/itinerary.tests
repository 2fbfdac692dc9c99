import ./helpers { ShopSketch, WeekSketch, shops_from, work_from }

test "an itinerary has each of the day's stops once, and ends when the day does" (
  sketches: List<ShopSketch>,
  week: WeekSketch,
) {
  calendar = Calendar(shops_from(sketches), work_from(week))
  for day in 0..28 {
    (round, legs) = (calendar.rounds[day], legs_of(calendar, day))
    calls = legs.flat_map(leg => leg.calls)
    expect calls.map(call => call.shop.id).sorted()
      == round.stops.map(at => calendar.shops[at].id).sorted()
    expect (calls.last().map(call => call.arrives + call.shop.call_minutes) else 0) == round.minutes
    expect legs.all(leg => leg.calls.all(call => call.shop.neighborhood == leg.neighborhood))
  }
}
