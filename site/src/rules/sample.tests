test "the sample has two hundred different shops, too many to see every week" {
  made = shops()
  expect Set.of(made.map(shop => shop.name)).size == 200
  expect Set.of(made.map(shop => shop.id)).size == 200
  expect made.sum(shop => shop.call_minutes) > 5 * 8 * 60
  expect Frequency.all.all(frequency => made.any(shop => shop.frequency == frequency))
}
