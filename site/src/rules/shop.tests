fn selling(weekly_sales: Units, shelf: Units) -> Shop {
  Shop { id: 1, name: "Corner Store", neighborhood: "Harbor", weekly_sales, shelf }
}

test "a shop loses what its shelf can't hold between visits" {
  shop = selling(30, shelf: 40)
  expect Frequency.all.map(frequency => shop.lost_units(frequency)) == [120, 0, 40, 80]
  expect shop.shelf_days() == 9
  expect shop.needed_frequency() == :weekly
}

test "a shelf that empties just as the next visit comes loses nothing" {
  expect selling(10, shelf: 20).lost_units(:fortnightly) == 0
  expect selling(10, shelf: 20).needed_frequency() == :fortnightly
  expect selling(10, shelf: 19).lost_units(:fortnightly) == 2
}

test "visits don't help a shop that has no sales, or no shelf" {
  expect selling(0, shelf: 10).shelf_days() is none
  expect selling(0, shelf: 10).needed_frequency() == :monthly
  expect selling(10, shelf: 0).lost_units(:weekly) == 40
  expect selling(10, shelf: 0).needed_frequency() == :monthly
}

test "the estimate matches a shelf that's followed day by day" (
  sales: u8,
  shelf: u8,
  frequency: Frequency,
) {
  // Stock is counted in sevenths of a unit, so that a day's sales are a whole number.
  var stock = 0, missed = 0
  for day in 0..28 {
    if frequency != :unranked and day % (28 / frequency.visits) == 0 { stock = Int(shelf) * 7 }
    sold = min(stock, Int(sales))
    stock -= sold
    missed += Int(sales) - sold
  }

  expect selling(sales, shelf).lost_units(frequency) * 7 == missed
}
