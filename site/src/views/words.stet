// How lengths of time and money are written on the page, and how a search finds a shop.
import text_search
import ../rules/settings { Settings }
import ../rules/shop { Shop }

pub fn duration(minutes: Int) -> Text {
  (hours, rest) = (minutes / 60, minutes % 60)
  if hours == 0 { return "{rest} min" }
  if rest == 0 { "{hours.with_commas()} h" } else { "{hours.with_commas()} h {rest.zero_pad(2)}" }
}

// A blank search finds nothing.
pub fn is_found(shop: Shop, search: Str) -> Bool {
  not search.is_blank() and text_search.contains("{shop.name} {shop.neighborhood}", search.trim())
}

// What these units sell for. Cents are left off if the price has none.
pub fn money(units: Int, settings: Settings) -> Text {
  price = settings.unit_price.units
  cents = units * price
  whole = "{settings.currency}{(cents / 100).with_commas()}"
  if price % 100 == 0 { whole } else { "{whole}.{(cents % 100).zero_pad(2)}" }
}

expect [0, 59, 60, 425].map(duration) == ["0 min", "59 min", "1 h", "7 h 05"]
