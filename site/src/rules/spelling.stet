// Which spellings are of the same neighborhood or the same shop, and which one the board keeps.
import unicode
import ./shop { Name, Shop }

// Any run of spaces becomes one, and those at either end go. A tab or a no-break space counts too.
pub fn single_spaced(text: Str) -> Text {
  // An import asks this of every pair of shops, and most names have nothing to change.
  if text.bytes.all(byte => byte is ' '..='~') and not text.contains("  ") { return text.trim() }
  unicode.words(text).join(" ")
}

// Only a board that an older page saved has a neighborhood that isn't.
pub fn is_single_spaced(neighborhood: Str) -> Bool { single_spaced(neighborhood) == neighborhood }

// Two spellings are of one neighborhood if they have the same key. A blank one has none.
pub fn place_key(neighborhood: Str) -> Name? {
  Name.of(unicode.name_key(single_spaced(neighborhood)))
}

expect place_key(" Old Town ") == "old town" and place_key("Old  Town") == "old town"
expect place_key(" Old \t\u{a0}TOWN") == "old town" and place_key("OldTown") == "oldtown"

// No neighborhood is spelled in two ways, which the calendar would take for two places.
pub spec fn is_spelled_one_way(shops: [Shop]) -> Bool {
  every shop in shops {
    every other in shops {
      place_key(shop.neighborhood) != place_key(other.neighborhood)
        or shop.neighborhood == other.neighborhood
    }
  }
}

// "old town" joins "Old Town", or the two would be planned as different places.
pub fn spelling_of(shop: Shop, others: [Shop]) -> Name {
  claim place_key(result) == place_key(shop.neighborhood)
  claim result == shop.neighborhood
    or any other in others { other.id != shop.id and other.neighborhood == result }
  claim if is_spelled_one_way(others) {
    every other in others {
      other.id == shop.id
        or place_key(other.neighborhood) != place_key(result)
        or other.neighborhood == result
    }
  }

  key = place_key(shop.neighborhood)
  var oddly_spaced = List<Shop>(), was_single_spaced = false
  for at, other in others {
    invariant every done in others[..at] {
      done.id == shop.id
        or place_key(done.neighborhood) != key
        or not is_single_spaced(done.neighborhood) and oddly_spaced.has(done)
    }

    // This step and the two after the loop keep the proof quick.
    invariant every odd in oddly_spaced {
      others.has(odd) and odd.id != shop.id and place_key(odd.neighborhood) == key
    }

    invariant if was_single_spaced {
      any own in others {
        place_key(own.neighborhood) == key and is_single_spaced(own.neighborhood)
      }
    }

    if place_key(other.neighborhood) != key { continue }
    if is_single_spaced(other.neighborhood) {
      if other.id != shop.id { return other.neighborhood }
      was_single_spaced = true
    } else if other.id != shop.id {
      oddly_spaced.push(other)
    }
  }

  prove every other in others {
    other.id == shop.id or place_key(other.neighborhood) != key or oddly_spaced.has(other)
  }

  prove if was_single_spaced and is_spelled_one_way(others) {
    every other in others { other.id == shop.id or place_key(other.neighborhood) != key }
  }

  // An older board's odd spacing only stands while there's no single-spaced spelling to join.
  if was_single_spaced { return shop.neighborhood }
  oddly_spaced.min_by(other => (other.neighborhood.size, other.id))?.neighborhood
    else shop.neighborhood
}

// Two shops are the same one if they have the same identity.
pub data Identity { name: Text, place: Name? }

pub fn identity_of(name: Str, neighborhood: Str) -> Identity {
  Identity { name: unicode.name_key(name), place: place_key(neighborhood) }
}

// An older board may have a shop twice, in two spacings of its neighborhood. The single-spaced one
// is put in last, so it's the one that's found.
pub fn by_identity(shops: [Shop]) -> Map<Identity, Shop> {
  ordered = shops.sorted_by(shop => (is_single_spaced(shop.neighborhood), shop.id))
  Map.of(ordered, shop => (identity_of(shop.name, shop.neighborhood), shop))
}
