import ./helpers { ShopSketch, WeekSketch, date, opened, shop_in, shops_from, with_work, work_from }
import ./settings { Settings }

// A day holds one shop. The second card's has the Mondays, and the first card's has one Tuesday.
fn two_shops() -> SavedTerritory {
  SavedTerritory {
    shops: [
      Shop { ..shop_in("Hill", 4, :monthly), closed: [:friday], is_locked: true, first_day: 8 },
      Shop { ..shop_in("Old  Town", 2, :weekly), first_day: 0 },
    ],
    settings: Settings {
      work: WorkWeek { days: [:monday, :tuesday], day_minutes: 30, drive_minutes: 10 },
      start_minute: 9 * 60,
      unit_price: 2.5,
      currency: "€",
      week_one: date("2027-03-03"),
    },
    next_id: 7,
  }
}

fn reason_for(text: Str) -> Text {
  _ = read(text) catch refusal { return refusal.reason }
  "none"
}

test "any board comes back as it was" (
  sketches: List<ShopSketch>,
  week: WeekSketch,
  is_sample: Bool,
) {
  settings = with_work(two_shops().settings, work_from(week))
  shops = shops_from(sketches)
  territory = opened(SavedTerritory { shops, settings, next_id: shops.size, is_sample })
  expect read(write(territory)) == territory
  expect read(json.pretty(write(territory))) == territory
}

// People keep these files. A new field would change how this board is written, and so its checksum.
test "a backup from January 2027 still restores" {
  text = [
    `{"title":"Shop Rounds backup","checksum":3752570294,"board":{"shops":[`,
    `{"id":4,"name":"Shop 4","neighborhood":"Hill","weekly_sales":10,"shelf":10,`,
    `"call_minutes":15,"closed":["friday"],"frequency":"monthly","is_locked":true,"first_day":8},`,
    `{"id":2,"name":"Shop 2","neighborhood":"Old  Town","weekly_sales":10,"shelf":10,`,
    `"call_minutes":15,"closed":[],"frequency":"weekly","is_locked":false,"first_day":0}],`,
    `"settings":{"work":{"days":["monday","tuesday"],"day_minutes":30,"drive_minutes":10},`,
    `"start_minute":540,"unit_price":2.50,"currency":"€","week_one":"2027-03-03"},`,
    `"next_id":7,"is_sample":false}}`,
  ].join("")
  expect SavedTerritory { ..read(text).saved(), told: none } == two_shops()
  expect read(text).shops_to_tell().is_empty()
}

test "a lunch that doesn't fit the working hours is damage" {
  board = two_shops()
  work = WorkWeek { ..board.settings.work, day_minutes: 40, lunch: 10 }
  settings = Settings { ..board.settings, work, lunch_by: 9 * 60 + 30 }
  whole = json.encode(SavedTerritory { ..board, settings })
  expect SavedTerritory.read(whole) is not none
  (was, now) = each(
    (`"lunch_by":570`, `"lunch_by":571`),
    (`"lunch_by":570`, `"lunch_by":540`),
    (`,"lunch_by":570`, ""),
    (`"lunch":10`, `"lunch":40`),
  )
  expect SavedTerritory.read(whole.replace(was, now)) is none
}

test "other files aren't taken for backups" (text: Text) {
  expect read(text) fails Refusal { .. }
  other = each("", title, "Name,Area,Sales,Shelf\nA,H,1,1", json.encode(two_shops()))
  expect reason_for(other) == "That file isn't a Shop Rounds backup."
}

test "a backup that's cut short, or has lost or changed any one byte, is refused or is the same board" {
  territory = opened(two_shops())
  whole = write(territory).into_bytes()
  for at in 0..whole.size {
    expect read(whole[..at].utf8_lossy()) fails Refusal { .. }
    for byte in ["", "0", "1", "x"] {
      text = concat([whole[..at], byte, whole[at + 1..]]).utf8_lossy()
      restored = read(text) catch _ { continue }
      expect restored == territory
    }
  }
}

test "damage is reported, though what's left would make a board" {
  whole = write(opened(two_shops()))
  (was, now) = each(
    (`"shelf":10`, `"shelf":11`),
    (`"closed":["friday"],`, ""),
    (`"id":4`, `"id":2`),
    (`"next_id":7`, `"next_id":4`),
    (`"first":8`, `"first":1`),
    (`"told"`, `"sold"`),
  )
  expect reason_for(whole.replace(was, now)) == damaged
}

test "days that break a rule are refused, with the shop and the rule" {
  (was, now, rule) = each(
    (`["friday"]`, `["tuesday"]`, "Shop 4 is booked on a Tuesday, when it's closed."),
    (
      `"first_day":8`,
      `"first_day":9`,
      "Shop 4 is booked on a Wednesday, which isn't a working day.",
    ),
    (
      `"monthly","is_locked"`,
      `"weekly","is_locked"`,
      "Shop 4 has days that don't match its column.",
    ),
    (
      `"monthly","is_locked"`,
      `"unranked","is_locked"`,
      "Shop 4 has days that don't match its column.",
    ),
    (
      `"first_day":8`,
      `"first_day":7`,
      "Shop 2 is booked on a Monday that runs past the working hours.",
    ),
    (`,"first_day":8`, "", "Shop 4 has no day, though there's room for it."),
  )
  expect reason_for(write(opened(two_shops())).replace(was, now))
    == "That backup breaks a rule of the calendar. {rule}"
}
