import ./helpers { shop_in }

test "the list and its file go by neighborhood and then name, whatever their capitals" {
  shops = [
    Shop { ..shop_in("Hill", 1, :fortnightly), name: "Abe", first_day: 8 },
    Shop { ..shop_in("harbor", 2, :weekly), name: "Zed", first_day: 1 },
    Shop { ..shop_in("harbor", 3, :monthly), name: "=émile" },
    Shop { ..shop_in("harbor", 4, :weekly), name: "Same", first_day: 0 },
    Shop { ..shop_in("harbor", 5, :monthly), name: "bo", first_day: 0 },
    Shop { ..shop_in("harbor", 6, :weekly), name: "Still out" },
  ]
  mondays = Slot { frequency: :weekly, first: 0 }
  told = [2, 3, 4, 5, 7].map(id => Told { id, slot: mondays })
  expect as_csv(to_tell_among(shops, told)).replace(`"`, "").lines() == [
    "Neighborhood,Name,Old days,New days",
    "harbor,'=émile,Every Mon,No visits",
    "harbor,bo,Every Mon,Mon, wk 1",
    "harbor,Zed,Every Mon,Every Tue",
    "Hill,Abe,No visits,Tue, wk 2 & 4",
  ]
}
