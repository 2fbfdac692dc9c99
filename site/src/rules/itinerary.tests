import ./helpers { ShopSketch, WeekSketch, shops_from, work_from }

test "an itinerary has each of the day's stops once, and ends when the day does" (
  sketches: List<ShopSketch>,
  week: WeekSketch,
) {
  calendar = Calendar(shops_from(sketches), work_from(week))
  for day in 0..28 {
    (round, legs) = (calendar.rounds[day], legs_of(calendar, day, 24 * 60))
    calls = legs.flat_map(leg => leg.calls)
    expect calls.map(call => call.shop.id).sorted()
      == round.stops.map(at => calendar.shops[at].id).sorted()
    expect (calls.last().map(call => call.arrives + call.shop.call_minutes) else 0) == round.minutes
    expect legs.all(leg => leg.calls.all(call => call.shop.neighborhood == leg.neighborhood))
  }
}

test "lunch is put in before the first call that ends after it's due, and delays the rest" (
  sketches: List<ShopSketch>,
  week: WeekSketch,
  due: u8,
) {
  calendar = Calendar(shops_from(sketches), work_from(week))
  minutes = week.lunch else 0
  lunchless = Calendar(calendar.shops, WorkWeek {
    ..calendar.work,
    day_minutes: Int(week.minutes) + 1,
    lunch: none,
  })

  for day in 0..28 {
    var expected = legs_of(lunchless, day, due).flat_map(leg => leg.calls)
    ends = expected.map(call => call.arrives + call.shop.call_minutes)
    if minutes > 0 and ends.find_where(end => end > due) is some(first) {
      expected[first].lunch = if first == 0 { 0 } else { ends[first - 1] }
      for at in first..expected.size { expected[at].arrives += minutes }
    }

    legs = legs_of(calendar, day, due)
    expect legs.flat_map(leg => leg.calls) == expected
    expect finish_of(legs) == expected.last().map(call => call.arrives + call.shop.call_minutes)
    expect (finish_of(legs) else 0) <= calendar.work.day_minutes
  }
}
