// A correction leaves alone all that the shops' days depend on, as a new name or new sales do. The
// claims say the same with `asks_the_same`, which is kept apart so that a slip in either one shows.
import ./comparisons { all_ask_the_same, asks_the_same }
import ./shop { Shop }
import ./spelling { place_key }

pub fn only_corrects(now: [Shop], was: [Shop]) -> Bool {
  claim result == all_ask_the_same(now, was)

  if now.size != was.size { return false }
  for at, shop in was {
    if not corrects(now[at], shop) { return false }
  }

  true
}

pub fn corrects(now: Shop, was: Shop) -> Bool {
  claim result == asks_the_same(now, was)

  if now.id != was.id or now.frequency != was.frequency { return false }
  if now.is_pinned() and now.pinned_to != was.first_day { return false }
  if was.frequency == :unranked { return true }
  now.call_minutes == was.call_minutes
    and now.closed.all(day => was.closed.has(day))
    and was.closed.all(day => now.closed.has(day))
    and place_key(now.neighborhood) == place_key(was.neighborhood)
}
