// The board, and each change that the supervisor can make to it. A change that affects the calendar
// also brings the plan up to date, by the way in planning.stet that suits it.
import ./calendar { Calendar }
import ./comparisons {
  all_ask_the_same, ask_nothing_new, books_somebody, differ_only_in_days, drops_nobody,
  has_same_days, is_correction, is_entered, is_kept, is_new_and_unranked, moves_nobody,
  only_asks_for_pins, only_pin, with_pinned,
}
import ./correction { only_corrects }
import ./cycle { Day, Frequency }
import ./plan {
  a_plan_is_one_in_any_order, a_plan_is_one_with_any_unranked_shops, all_ask_no_more,
  asking_no_more_still_fits, fits, is_due_on, is_plan, ranked_in,
}
import ./pins {
  check_hours, on_their_pins, pins_are_allowed, pins_fit, pins_hold, pins_that_hold_fit_alone,
}
import ./planning
import ./sample
import ./saved_territory { SavedTerritory, have_own_ids, is_sound }
import ./settings { Settings }
import ./shop { Name, Shop }
import ./slot { slot_with }
import ./spelling { by_identity, identity_of, is_spelled_one_way, spelling_of }
import ./suggestion { Suggestion }
import ./told { ShopToTell, Told, as_told, is_misinformed, to_tell_among }

// The shops are in the order that the board shows them.
pub type Territory {
  pub readonly shops: List<Shop>,
  pub readonly settings: Settings,
  pub readonly next_id: Int,
  pub readonly is_sample: Bool,
  // The days that the shops had when they were last marked as told.
  pub readonly told: List<Told>,
}
  // The saved days are the whole calendar, so it never has to choose among the cards.
  claim is_plan(@shops, @settings.work)
  // A pinned shop is on the calendar, on its pinned days.
  claim pins_hold(@shops)
  // Each of the exceptions says whose pin it may change.
  claim every pub method except [clear, move_shop, pin_shop, remove_shop, save_shop, save_shops] {
    every was in old @shops {
      was.pinned_to is none or any now in @shops { now == was }
    }
  }
  // Otherwise the board would be taken for damaged when it's next opened.
  claim have_own_ids(@shops, @next_id)
  // So a new shop hasn't been told anything.
  claim every it in @told { it.id < @next_id }
  claim every method except [mark_all_as_told] { @told == old @told }
  // Nothing else touches the hours or the prices.
  claim every method except [set_settings] { @settings == old @settings }
  // No change makes two neighborhoods of one.
  claim every pub method {
    if is_spelled_one_way(old @shops) { is_spelled_one_way(@shops) }
  }
  // A change takes no shop off the calendar. Each of the exceptions says which ones it may.
  claim every pub method except [
    clear,
    move_shop,
    remove_shop,
    replan,
    save_shop,
    save_shops,
    set_settings,
  ] {
    every was in old @shops {
      was.first_day is none or any now in @shops { now.id == was.id and now.first_day is not none }
    }
  }

// It's one of the board's shops, and nobody has to move for it to have its pinned days.
spec fn fits_as_things_are(shop: Shop, territory: Territory) -> Bool {
  work = territory.settings.work
  shop.pinned_to is some(first)
    and work.can_start(shop, first)
    and territory.shops.any(was => was.id == shop.id)
    and fits(with_pinned(shop, territory.shops), work)
}

pub fn Territory.saved(self) -> SavedTerritory {
  SavedTerritory {
    shops: @shops,
    settings: @settings,
    next_id: @next_id,
    is_sample: @is_sample,
    told: @told,
  }
}

// Returns none if what's saved is damaged. It may lack days that its calendar shows, and those are
// filled in.
pub fn Territory.open(saved: SavedTerritory) -> Territory? {
  claim (result is not none) == is_sound(saved)
  claim if result is some(opened) {
    opened.saved()
        == SavedTerritory { ..saved, shops: opened.shops, told: saved.told else opened.told }
      and (saved.told is not none or opened.has_nobody_to_tell())
      and differ_only_in_days(opened.shops, saved.shops)
      and (not is_plan(saved.shops, saved.settings.work) or opened.shops == saved.shops)
  }

  if saved.is_damaged() { return none }
  shops = Calendar(saved.shops, saved.settings.work).planned_shops()
  Territory {
    shops,
    settings: saved.settings,
    next_id: saved.next_id,
    is_sample: saved.is_sample,
    told: saved.told else as_told(shops),
  }
}

pub proof fn a_territory_opens_as_it_was_saved(territory: Territory) {
  claim Territory.open(territory.saved()) == territory
}

pub fn Territory.sample(take settings: Settings) -> Territory {
  claim result.has_nobody_to_tell()

  shops = planning.afresh(sample.shops(), settings.work)
  Territory { shops, settings, next_id: shops.size + 1, is_sample: true, told: as_told(shops) }
}

// Whether the page may call these shops a sample, and offer to remove them all. A board that began
// as one isn't one once it has a shop that the supervisor has named.
pub fn Territory.is_only_a_sample(self) -> Bool {
  claim if result {
    every shop in @shops { sample.names.has(shop.name) }
  }

  @is_sample and @shops.all(shop => sample.names.has(shop.name))
}

pub fn Territory.calendar(self) -> Calendar {
  claim result.shops == @shops and result.work == @settings.work
  claim result.as_plan() == @shops

  Calendar(@shops, @settings.work)
}

pub fn Territory.shops_to_tell(self) -> List<ShopToTell> {
  claim is_permutation(
    result.map(it => it.shop),
    @shops.filter(shop => is_misinformed(shop, @told)),
  )

  to_tell_among(@shops, @told)
}

spec fn Territory.has_nobody_to_tell(self) -> Bool {
  every shop in @shops { not is_misinformed(shop, @told) }
}

pub fn Territory.mark_all_as_told(edit self) {
  claim identical(self, Territory { ..old self, told: @told }) and @has_nobody_to_tell()

  @told = as_told(@shops)
}

// The neighborhoods in the order that they were first entered, which dragging doesn't change.
pub fn Territory.neighborhoods(self) -> List<Name> {
  var names = List<Name>()
  for shop in @shops.sorted_by(shop => shop.id) {
    if not names.has(shop.neighborhood) { names.push(shop.neighborhood) }
  }

  names
}

// The shop that has this name in this neighborhood, whatever their capitals and its spacing.
pub fn Territory.namesake(self, shop: Shop) -> Shop? {
  by_identity(@shops).get(identity_of(shop.name, shop.neighborhood))
}

// Replaces the shop that has this id. If there's none, it's added at the top of its column.
// It fails if the shop's pin is refused.
pub fn Territory.save_shop(edit self, shop: Shop) {
  claim if fails { shop.is_pinned() and identical(self, old self) }
  claim every was in old @shops { was.id == shop.id or is_kept(was, @shops) }
  claim fails or any now in @shops { is_entered(shop, now) }
  claim fails
    or @shops.size
      == old @shops.size + if (old @shops).any(was => was.id == shop.id) { 0 } else { 1 }
  claim if is_correction(shop, old @shops) { succeeds and has_same_days(@shops, old @shops) }
  claim if fits_as_things_are(shop, old self)
      and is_spelled_one_way(with_pinned(shop, old @shops)) {
    succeeds and moves_nobody(@shops, with_pinned(shop, old @shops))
  }

  claim if is_new_and_unranked(shop, old @shops) { @shops[1..] == old @shops }

  var shops = copy @shops
  is_new = not replace_shop(edit shops, shop)
  if is_new { shops.insert(0, as_new(shop, @next_id, shops)) }
  next_id = @next_id + Int(is_new)
  if only_corrects(shops, @shops) {
    // It asks nothing new of the calendar, so nobody's days may change.
    @shops = planning.after_correction(shops, @settings.work, before: @shops)
  } else if shop.is_pinned() {
    prove if fits_as_things_are(shop, self) and is_spelled_one_way(with_pinned(shop, @shops)) {
      on_their_pins(shops) == with_pinned(shop, @shops)
    }

    // A pin is a promise, so the shop gets just those days, or the whole change is refused.
    (@shops, @next_id) = (planning.after_pinning(shops, @settings.work), next_id)
  } else if is_new and shop.frequency == :unranked {
    // It gets no visits, so there's nothing to plan.
    @next_id = next_id
    @relist_to(shops)
  } else {
    // It may need a new day, or have freed an old one, and the others should keep theirs.
    @next_id = next_id
    @repair_to(shops)
  }
}

// Pins a shop to the days of its column that include this one.
pub fn Territory.pin_shop(edit self, id: Int, day: Day) {
  claim if fails { identical(self, old self) }
  claim every was in old @shops { was.id == id or is_kept(was, @shops) }
  claim fails or every at, was in old @shops {
    now = @shops[at]
    was.id != id
      or now == Shop { ..was, first_day: now.first_day, pinned_to: now.first_day }
        and is_due_on(now, day)
  }

  claim every was in old @shops {
    pinned = Shop { ..was, pinned_to: day % was.frequency.gap() }
    if was.id == id and fits_as_things_are(pinned, old self) {
      succeeds and moves_nobody(@shops, with_pinned(pinned, old @shops))
    }
  }

  at = @shops.find_where(shop => shop.id == id) else return
  var shops = copy @shops
  (shops[at].pinned_to, shops[at].first_day) = (slot_with(day, shops[at].frequency).first, none)
  @shops = planning.after_pinning(shops, @settings.work)
}

// No two rows are for the same shop, and none has an id that's still to be given out.
spec fn are_rows_for(rows: [Shop], territory: Territory) -> Bool {
  every at, row in rows {
    row.id < territory.next_id and every earlier in 0..at {
      rows[earlier].id != row.id or not territory.shops.any(shop => shop.id == row.id)
    }
  }
}

// Does the same for a file's shops, but adds new ones at the bottom. Its pins are judged together.
pub fn Territory.save_shops(edit self, rows: [Shop]) {
  claim if fails {
    rows.any(row => row.is_pinned()) and identical(self, old self)
  }

  claim every was in old @shops { rows.any(row => row.id == was.id) or is_kept(was, @shops) }
  claim if ask_nothing_new(rows, old @shops) {
    succeeds and has_same_days(@shops[..old @shops.size], old @shops)
  }

  // Pinning takes no shop off the calendar.
  claim if only_pin(rows, old @shops) {
    every at, was in old @shops { was.first_day is none or @shops[at].first_day is not none }
  }

  // An import saves every row.
  claim if succeeds and are_rows_for(rows, old self) {
    every row in rows {
      any now in @shops { is_entered(row, now) }
    }
  }

  var shops = copy @shops, next_id = @next_id
  for at, row in rows {
    invariant shops.size >= @shops.size and every place, was in @shops {
      shops[place].id == was.id
        and (rows[..at].any(done => done.id == was.id) or shops[place] == was)
    }

    invariant every shop in shops {
      shop.id >= old @next_id or @shops.any(was => was.id == shop.id)
    }

    invariant if ask_nothing_new(rows, @shops) {
      all_ask_the_same(shops[..@shops.size], @shops)
        and every place in @shops.size..shops.size { asks_for_no_visits(shops[place]) }
    }

    invariant if only_pin(rows, @shops) { only_asks_for_pins(shops, @shops) }
    invariant rows.any(other => other.is_pinned())
      or pins_hold(shops) and pins_are_allowed(shops, @settings.work)
    invariant all_ask_no_more(shops, @shops)
    invariant have_own_ids(shops, next_id) and next_id >= @next_id
    invariant if is_spelled_one_way(@shops) { is_spelled_one_way(shops) }
    invariant if are_rows_for(rows, old self) {
      every done in 0..at {
        any now in shops {
          is_entered(rows[done], now)
            and (now.id == rows[done].id and @shops.any(was => was.id == now.id)
              or now.id >= old @next_id)
        }
      }
    }

    if replace_shop(edit shops, row) { continue }
    shops.push(as_new(row, next_id, shops))
    next_id += 1
  }

  (known, added) = (shops[..@shops.size], shops[@shops.size..])
  if only_corrects(known, @shops) and added.all(asks_for_no_visits) {
    // No row asks anything new of the calendar, so nobody's days may change.
    (@shops, @next_id) = (planning.after_correction(known, @settings.work, before: @shops), next_id)
    @relist_to(@shops + added)
  } else if rows.any(row => row.is_pinned()) {
    // The pins are judged together, before any new shop, and if one is refused, so is the file.
    (@shops, @next_id) =
      (planning.after_file_with_pins(shops, @settings.work, before: @shops), next_id)
  } else {
    // Any number of shops may need days, and those that have them should keep them.
    @next_id = next_id
    @plan_in_bulk(shops)
  }
}

fn asks_for_no_visits(shop: Shop) -> Bool { shop.frequency == :unranked and not shop.is_pinned() }

pub fn Territory.clear(edit self) { (@shops, @is_sample) = ([], false) }

// Returns false if no shop has this id. The shop keeps its day, unless what decided that has
// changed. Then it's for the planner to give it back.
fn replace_shop(edit shops: List<Shop>, shop: Shop) -> Bool {
  claim if is_spelled_one_way(old shops) and (old shops).all_distinct(it => it.id) {
    is_spelled_one_way(shops)
  }

  at = shops.find_where(other => other.id == shop.id) else return false
  was = copy shops[at]
  neighborhood = spelling_of(shop, shops)
  keeps_day = shop.frequency == was.frequency
    and neighborhood == was.neighborhood
    and shop.call_minutes <= was.call_minutes
    and (shop.pinned_to is none or shop.pinned_to == was.first_day)
  shops[at] = Shop { ..shop, neighborhood, first_day: if keeps_day { was.first_day } else { none } }
  true
}

fn as_new(shop: Shop, id: Int, others: [Shop]) -> Shop {
  Shop { ..shop, id, neighborhood: spelling_of(shop, others), first_day: none }
}

pub fn Territory.remove_shop(edit self, id: Int) {
  claim every was in old @shops { was.id == id or is_kept(was, @shops) }
  claim differ_only_in_days(@shops, (old @shops).filter(was => was.id != id))
  claim if (old @shops).any(was => was.id == id and was.frequency == :unranked) {
    @shops == (old @shops).filter(was => was.id != id)
  }

  is_unranked = @shops.any(shop => shop.id == id and shop.frequency == :unranked)
  rest = @shops.filter(shop => shop.id != id)
  if is_unranked { @relist_to(rest) } else { @repair_to(rest) }
  if @shops.is_empty() { @is_sample = false }
}

// Puts a shop in a column, just above the shop `before`, or else at the bottom. A new column
// unpins it.
pub fn Territory.move_shop(edit self, id: Int, to: Frequency, before: Int?) {
  claim @shops.size == old @shops.size and every was in old @shops {
    moved = Shop { ..was, frequency: to, first_day: none, pinned_to: none }
    is_kept(if was.id == id and was.frequency != to { moved } else { was }, @shops)
  }

  // Within its column, only the card moves.
  claim if (old @shops).any(was => was.id == id and was.frequency == to) {
    is_permutation(@shops, old @shops)
  }

  var shops = copy @shops
  var shop = shops.remove(shops.find_where(it => it.id == id) else return)
  changes_column = shop.frequency != to
  if changes_column {
    (shop.frequency, shop.first_day, shop.pinned_to) = (to, none, none)
  }

  shops.insert(shops.find_where(it => it.id == before) else shops.size, shop)
  if changes_column { @repair_to(shops) } else { @reorder_to(shops) }
}

// Gives each shop that isn't ranked the column that its shelf calls for.
pub fn Territory.rank_the_rest(edit self) {
  claim @shops.size == old @shops.size and every at, was in old @shops {
    is_ranked_now = was.frequency == :unranked and not was.is_locked
    frequency = if is_ranked_now { was.needed_frequency() } else { was.frequency }
    @shops[at] == Shop { ..was, frequency, first_day: @shops[at].first_day }
  }

  var shops = copy @shops
  for edit shop in shops {
    if shop.frequency == :unranked and not shop.is_locked {
      shop.frequency = shop.needed_frequency()
    }
  }

  @plan_in_bulk(shops)
}

pub fn Territory.sort_by_loss(edit self) {
  claim is_permutation(@shops, old @shops)
  claim every at in 1..@shops.size { @shops[at - 1].planned_loss() >= @shops[at].planned_loss() }

  @reorder_to(@shops.sorted_by(shop => -shop.planned_loss()))
}

pub fn Territory.set_settings(edit self, settings: Settings) {
  claim succeeds == pins_fit(old @shops, settings.work)
  claim if fails { identical(self, old self) } else { @settings == settings }
  claim differ_only_in_days(@shops, old @shops)

  // A route that still works isn't reshuffled for lunch.
  spec work = settings.work
  spec was = old @settings.work
  claim if (work.days, work.day_minutes, work.drive_minutes)
        == (was.days, was.day_minutes, was.drive_minutes)
      and fits(old @shops, work) {
    succeeds and moves_nobody(@shops, old @shops)
  }

  // No shop changes if the route has the same days, drives and time. That covers hours that are as
  // they were, and hours that grow or shrink with lunch.
  claim if (work.days, work.route_minutes(), work.drive_minutes)
      == (was.days, was.route_minutes(), was.drive_minutes) {
    succeeds and @shops == old @shops
  }

  proof pins_that_hold_fit_alone(@shops, settings.work)
  check_hours(@shops, settings.work)
  if not settings.work.differs_only_by_lunch(@settings.work) {
    @shops = planning.afresh(@shops, settings.work)
  } else if settings.work.route_minutes() != @settings.work.route_minutes() {
    @shops = planning.after_new_lunch(@shops, settings.work)
  }

  @settings = settings
}

pub fn Territory.replan(edit self) {
  claim differ_only_in_days(@shops, old @shops)

  proof pins_that_hold_fit_alone(@shops, @settings.work)
  @shops = planning.afresh(@shops, @settings.work)
}

// Books shops that didn't fit, if giving others new days makes room for them.
pub fn Territory.fit_in_the_rest(edit self) {
  claim differ_only_in_days(@shops, old @shops)
  claim every was in old @shops { is_kept(was, @shops) }

  // Nobody is moved for nothing.
  claim @shops == old @shops or books_somebody(@shops, old @shops)

  @shops = planning.after_fitting_in(@shops, @settings.work)
}

pub fn Territory.apply(edit self, found: Suggestion) {
  spec before = (old self).calendar()
  claim found.is_true_of(before) and @shops == found.after.as_plan()
  claim @calendar().total_loss() == before.total_loss() - found.saved_units
  claim @calendar().minutes() == before.minutes() + found.extra_minutes

  // Applying one that was made for another board would bring that board back.
  if Suggestion.checked(@calendar(), found.after) != found { panic("the suggestion is stale") }
  @shops = found.after.planned_shops()
  proof @calendar().totals_follow_the_plan(found.after)
}

// Several of the changes above end in one of these helpers, which takes their copy of the shops.

// Only the cards' order is new.
fn Territory.reorder_to(edit self, take shops: List<Shop>) {
  proved require is_permutation(shops, @shops)
  claim identical(self, Territory { ..old self, shops: old shops })

  proof a_plan_is_one_in_any_order(@shops, shops, @settings.work)
  @shops = shops
}

// Only unranked shops come or go.
fn Territory.relist_to(edit self, take shops: List<Shop>) {
  proved require have_own_ids(shops, @next_id) and ranked_in(shops) == ranked_in(@shops)
  proved require pins_hold(shops)
    and every shop in shops { shop.frequency != :unranked or shop.first_day is none }
  claim identical(self, Territory { ..old self, shops: old shops })

  proof a_plan_is_one_with_any_unranked_shops(shops, @shops, @settings.work)
  @shops = shops
}

// One shop has come, gone or changed.
fn Territory.repair_to(edit self, shops: [Shop]) {
  proved require have_own_ids(shops, @next_id) and all_ask_no_more(shops, @shops)
  proved require pins_hold(shops) and pins_are_allowed(shops, @settings.work)
  claim identical(self, Territory { ..old self, shops: @shops })
  claim differ_only_in_days(@shops, shops) and drops_nobody(@shops, shops, @settings.work)
  claim every was in old @shops {
    if shops.has(was) { is_kept(was, @shops) }
  }

  proof asking_no_more_still_fits(shops, @shops, @settings.work)
  @shops = planning.after_change(shops, @settings.work, before: @shops)
}

// Any number of shops have come or changed.
fn Territory.plan_in_bulk(edit self, shops: [Shop]) {
  proved require have_own_ids(shops, @next_id) and all_ask_no_more(shops, @shops)
  proved require pins_hold(shops) and pins_are_allowed(shops, @settings.work)
  claim identical(self, Territory { ..old self, shops: @shops })
  claim differ_only_in_days(@shops, shops)
  claim every was in old @shops {
    if shops.has(was) { is_kept(was, @shops) }
  }

  proof asking_no_more_still_fits(shops, @shops, @settings.work)
  proof pins_that_hold_fit_alone(shops, @settings.work)
  @shops = planning.after_many_changes(shops, @settings.work, before: @shops)
}
