// The board as it's written in the browser's storage and in a backup, and what counts as damage.
import json { Json }
import ./pins { misplaced, overlong_day, pins_are_allowed, pins_hold }
import ./plan { fits }
import ./settings { Settings }
import ./shop { Shop }
import ./told { Told }

// Unlike a Territory's, its days may be missing, or impossible.
pub data SavedTerritory {
  shops: List<Shop> = [],
  settings: Settings,
  next_id: Int = 1,
  is_sample: Bool = false,
  // An older page's board has none, and its shops count as told. A none isn't written, so such a
  // backup keeps its checksum.
  told: List<Told>? = none,
}

pub SavedTerritory is Json

pub spec fn have_own_ids(shops: [Shop], next_id: Int) -> Bool {
  shops.all_distinct(shop => shop.id) and every shop in shops { shop.id < next_id }
}

pub spec fn is_sound(saved: SavedTerritory) -> Bool {
  (shops, work) = (saved.shops, saved.settings.work)
  have_own_ids(shops, saved.next_id)
    and (if saved.told is some(told) {
      every it in told { it.id < saved.next_id }
    })
    and if shops.any(shop => shop.is_pinned()) {
      pins_hold(shops) and pins_are_allowed(shops, work) and fits(shops, work)
    }
}

// Returns none for text that's damaged.
pub fn SavedTerritory.read(text: Str) -> SavedTerritory? {
  claim if result is some(saved) { is_sound(saved) }

  saved = try json.try_decode<SavedTerritory>(text)
  if saved.is_damaged() { none } else { saved }
}

// `is_sound` says the same for the claims. They're kept apart, so that a slip in one shows.
pub fn SavedTerritory.is_damaged(self) -> Bool {
  claim result == not is_sound(self)

  Set.of(@shops.map(shop => shop.id)).size != @shops.size
    or @shops.any(shop => shop.id >= @next_id)
    or @told is some(told) and told.any(it => it.id >= @next_id)
    or @shops.any(shop => shop.is_pinned()) and @needs_mending()
}

// Mending a board's days could break a promise, so that's only done if it has no pins.
fn SavedTerritory.needs_mending(self) -> Bool {
  not @shops.all(shop => shop.has_its_pin())
    or misplaced(@shops, @settings.work) is not none
    or overlong_day(@shops, @settings.work) is not none
}
