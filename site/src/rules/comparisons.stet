// The words in which claims compare the shops before and after a change. None of this runs. Where
// the code has to know one of these things, it works it out by itself, so that a slip in either one
// shows.
import ./cycle { Weekday }
import ./shop { Shop }
import ./spelling { is_spelled_one_way, place_key }
import ./work_week { WorkWeek }

// What a change has done.

// They're the same shops in the same order.
pub spec fn differ_only_in_days(now: [Shop], was: [Shop]) -> Bool {
  now.size == was.size
    and every at, shop in was { now[at] == Shop { ..shop, first_day: now[at].first_day } }
}

// Every shop that had a day on which it may start still has a day.
pub spec fn drops_nobody(now: [Shop], was: [Shop], work: WorkWeek) -> Bool {
  now.size == was.size and every at, shop in was {
    if shop.first_day is some(first) and work.can_start(shop, first) {
      now[at].first_day is not none
    }
  }
}

// Some shop that had no day has one.
pub spec fn books_somebody(now: [Shop], was: [Shop]) -> Bool {
  now.size == was.size
    and any at, shop in was { shop.first_day is none and now[at].first_day is not none }
}

// Every shop that had a day has the same one.
pub spec fn moves_nobody(now: [Shop], was: [Shop]) -> Bool {
  now.size == was.size and every at, shop in was {
    shop.first_day is none or now[at].first_day == shop.first_day
  }
}

// Every shop that had a day has the same one. Nobody else has gained one, unless there were two
// spellings of a neighborhood, since joining those can save a drive.
pub spec fn has_same_days(now: [Shop], was: [Shop]) -> Bool {
  now.size == was.size and every at, shop in was {
    now[at].id == shop.id
      and (now[at].first_day == shop.first_day
        or shop.first_day is none and not is_spelled_one_way(was))
  }
}

// The shop is still there, with nothing changed but its day. If it had a day, it has one.
pub spec fn is_kept(was: Shop, shops: [Shop]) -> Bool {
  any now in shops {
    now == Shop { ..was, first_day: now.first_day }
      and (was.first_day is none or now.first_day is not none)
  }
}

// The shop is there as it was entered, though its id, its day and its neighborhood's spelling are
// for the board to give.
pub spec fn is_entered(shop: Shop, now: Shop) -> Bool {
  now == Shop { ..shop, id: now.id, neighborhood: now.neighborhood, first_day: now.first_day }
    and place_key(now.neighborhood) == place_key(shop.neighborhood)
}

// What a change asks for.

// It's the same shop in the same column, and any pin is to the days that it had. Unless it's
// unranked, it has the same neighborhood, minutes and closed days.
pub spec fn asks_the_same(now: Shop, was: Shop) -> Bool {
  now.id == was.id
    and now.frequency == was.frequency
    and (now.pinned_to is none or now.pinned_to == was.first_day)
    and if was.frequency != :unranked {
      place_key(now.neighborhood) == place_key(was.neighborhood)
        and now.call_minutes == was.call_minutes
        and every day: Weekday { now.closed.has(day) == was.closed.has(day) }
    }
}

pub spec fn all_ask_the_same(now: [Shop], was: [Shop]) -> Bool {
  now.size == was.size and every at, shop in was { asks_the_same(now[at], shop) }
}

// It's for one of these shops, and asks nothing new of the calendar.
pub spec fn is_correction(shop: Shop, shops: [Shop]) -> Bool {
  any was in shops { asks_the_same(shop, was) }
}

pub spec fn is_new_and_unranked(shop: Shop, shops: [Shop]) -> Bool {
  shop.frequency == :unranked and not shop.is_pinned() and every was in shops { was.id != shop.id }
}

pub spec fn ask_nothing_new(rows: [Shop], shops: [Shop]) -> Bool {
  every row in rows { is_correction(row, shops) or is_new_and_unranked(row, shops) }
}

pub spec fn only_pin(rows: [Shop], shops: [Shop]) -> Bool {
  every row in rows {
    row.is_pinned() or is_correction(row, shops) or is_new_and_unranked(row, shops)
  }
}

// `shops` has those that were there `before`, as they've been changed, and then any new ones.
pub spec fn only_asks_for_pins(shops: [Shop], before: [Shop]) -> Bool {
  every at, shop in shops {
    shop.is_pinned()
      or if at < before.size {
        asks_the_same(shop, before[at])
      } else {
        shop.frequency == :unranked
      }
  }
}

// The shop on its pinned days, and every other where it is.
pub spec fn with_pinned(shop: Shop, shops: [Shop]) -> List<Shop> {
  shops.map(was => if was.id == shop.id { Shop { ..shop, first_day: shop.pinned_to } } else { was })
}
