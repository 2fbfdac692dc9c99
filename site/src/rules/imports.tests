// Who gets a day when a file changes many shops at once.
import ./helpers {
  dollars_lost, empty_board, import_rows, left_out_names, mondays_and_tuesdays, numbered,
  sample_board, set_work,
}
import ./shop { Shop }
import ./work_week { WorkWeek }

test "shops that a file closes on their day change places with others, however many they are" {
  (count, minutes) = each((9, 51), (30, 15))
  var territory = empty_board(mondays_and_tuesdays)
  import_rows(
    edit territory,
    numbered("A", count, "Town,1000,1000,{minutes},Tue,weekly")
      + numbered("B", count, "Town,1000,1000,{minutes},,weekly")
      + ["Tiny,Town,1,1,{minutes},Tue,weekly"],
  )
  expect left_out_names(territory) == ["Tiny"] and dollars_lost(territory) == 24

  import_rows(edit territory, numbered("A", count, "Town,1000,1000,{minutes},Mon,weekly"))
  expect left_out_names(territory) == ["Tiny"] and dollars_lost(territory) == 24
  expect territory.shops[..count].all(shop => shop.first_day == 1)
  expect territory.shops[count..count * 2].all(shop => shop.first_day == 0)
}

test "the sample has room for all of Old Town to close on Tuesdays, even with a lunch" {
  set_time_limit(120s)
  var territory = sample_board()
  set_work(edit territory, WorkWeek { lunch: 30 })
  old_town = territory.shops.filter(shop => shop.neighborhood == "Old Town")
  territory.save_shops(old_town.map(shop => Shop { ..shop, closed: [:tuesday], first_day: none }))
  expect old_town.size == 24
  expect left_out_names(territory).is_empty() and dollars_lost(territory) == 7248
}
