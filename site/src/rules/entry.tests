import ./helpers { shop_in }

test "a shop reads back from its entry" {
  shop = Shop {
    ..shop_in("Harbor", 7, :monthly, minutes: 25),
    shelf: 33,
    closed: [:friday],
    is_locked: true,
  }

  expect Entry.of(shop).to_shop(7) == shop
}

test "numbers are whole, in range, and may have commas for thousands" {
  expect [" 12 ", "0", "1,200", "100,000"].filter_map(read_units) == [12, 0, 1200, 100_000]
  expect ["", "-1", "1,5", "2.5", "ten", "100001"].filter_map(read_units).is_empty()
  expect ["0", "1", "480", "481"].filter_map(read_minutes) == [1, 480]
}

test "a name is trimmed, and can't be blank or endless" {
  expect read_name("  Café Zoë ") == "Café Zoë"
  expect read_name(" \t") is none and read_name("x".repeat(81)) is none
}

test "an entry makes a shop just when no field has a problem" (field: Field, typed: Text) {
  var entry = Entry.of(shop_in("Harbor", 1, :weekly))
  match field {
    :name => entry.name = typed
    :neighborhood => entry.neighborhood = typed
    :weekly_sales => entry.weekly_sales = typed
    :shelf => entry.shelf = typed
    :call_minutes => entry.call_minutes = typed
  }

  expect (entry.to_shop(1) is none) == (entry.problem(field) is not none)
  expect Field.all.all(other => other == field or entry.problem(other) is none)
}
