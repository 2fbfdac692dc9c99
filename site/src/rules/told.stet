// The days that the shopkeepers were last told, and those whose days have changed since.
import csv
import json { Json }
import extra/text_order { sort_key }
import ./cycle { Day }
import ./plan { is_due_on }
import ./shop { Shop }
import ./slot { Slot, slot_of }

// A shop that has none of these was told "No visits".
pub data Told { id: Int, slot: Slot } where slot.is_possible()

pub Told is Json

// `was` has the days that it was last told, and `now` those that it has.
pub data ShopToTell { shop: Shop, was: Slot?, now: Slot? }

pub fn last_told(told: [Told], id: Int) -> Slot? { told.first_where(it => it.id == id)?.slot }

// A shop that has days has those that its column allows.
pub spec fn have_possible_days(shops: [Shop]) -> Bool {
  every shop in shops {
    if slot_of(shop) is some(slot) { slot.is_possible() }
  }
}

pub fn as_told(shops: [Shop]) -> List<Told> {
  proved require have_possible_days(shops) and shops.all_distinct(shop => shop.id)
  claim every shop in shops { last_told(result, shop.id) == slot_of(shop) }
  claim every it in result {
    any shop in shops { shop.id == it.id }
  }

  var told = List<Told>()
  for shop in shops {
    told.push(Told { id: shop.id, slot: slot_of(shop) else continue })
  }

  told
}

// There's a day when it gets a visit that it doesn't expect, or expects one that it doesn't get.
pub spec fn is_misinformed(shop: Shop, told: [Told]) -> Bool {
  any day: Day {
    is_due_on(shop, day) != (last_told(told, shop.id) is some(slot) and slot.has(day))
  }
}

// They go by neighborhood, and then by name.
pub fn to_tell_among(shops: [Shop], told: [Told]) -> List<ShopToTell> {
  proved require have_possible_days(shops)
  claim is_permutation(
    result,
    shops.filter(shop => is_misinformed(shop, told)).map(shop => with_its_days(shop, told)),
  )

  proof filter_same(
    shops,
    shop => is_misinformed(shop, told),
    shop => last_told(told, shop.id) != slot_of(shop),
  )
  shops
    .filter(shop => last_told(told, shop.id) != slot_of(shop))
    .map(shop => with_its_days(shop, told))
    .sorted_by(
      it => (
        sort_key(it.shop.neighborhood),
        it.shop.neighborhood,
        sort_key(it.shop.name),
        it.shop.id,
      )
    )
}

fn with_its_days(shop: Shop, told: [Told]) -> ShopToTell {
  ShopToTell { shop, was: last_told(told, shop.id), now: slot_of(shop) }
}

pub fn days_text(slot: Slot?) -> Text { slot?.label() else "No visits" }

pub fn as_csv(shops: [ShopToTell]) -> Text {
  var out = csv.Writer.for_people(',')
  out.write_row(["Neighborhood", "Name", "Old days", "New days"])
  for it in shops {
    out.write_row([it.shop.neighborhood, it.shop.name, days_text(it.was), days_text(it.now)])
  }

  out.take_text()
}
