// Two hundred made-up shops for a first visit. They're ranked by their sales alone, as people tend
// to rank them, which leaves the page something to suggest.
import random { Rng }
import ./cycle { Frequency, Weekday }
import ./shop { Shop, new_id }

const neighborhoods: List<(Text, Int)> = [
  ("Old Town", 24), ("Harbor", 20), ("Market Square", 22), ("Riverside", 18), ("Hillcrest", 14),
  ("University", 17), ("Station", 19), ("Mill Lane", 13), ("Northgate", 16), ("Orchard", 12),
  ("Southbank", 15), ("Lakeview", 10),
]

const signs = "Amara's, Bell Tower, Blue Door, Chen's, Copper Kettle, Daybreak, Diallo's, Elm Tree, Farah's, Five Ways, Golden Hour, Green Awning, Haddad's, Half Moon, Ito's, Juniper, Kowalski's, Lantern, Little Fox, Lucky Star, Mama Rosa's, Marigold, Night Owl, Novak's, Okafor's, Olive Branch, Patel's, Penny Lane, Quick Stop, Red Bicycle, Santos, Silver Spoon, Sunflower, Three Sisters, Tram Stop, Uncle Leo's, Vega's, Willow, Yusuf's, Zora's"
const trades = "Market, Grocery, Kiosk, Deli, Store, Mart, Pantry, Bodega"
const unranked_count = 4

pub const names: List<Text> = shops().map(shop => Text(shop.name))

pub fn shops() -> List<Shop> {
  claim every at, shop in result { shop.id == at + 1 and shop.pinned_to is none }

  var rng = random.new(11), unused = List<Text>(), made = List<Shop>()
  for sign in signs.split(',') {
    for trade in trades.split(',') { unused.push("{sign.trim()} {trade.trim()}") }
  }

  rng.shuffle(edit unused)
  for (neighborhood, count) in neighborhoods {
    invariant every shop in made { shop.pinned_to is none }

    closing_day = Weekday.all[rng.below(5)]
    for _ in 0..count {
      made.push(invent(edit rng, unused[made.size], neighborhood, closing_day))
    }
  }

  // They count as entered in the order that the board shows them.
  rng.shuffle(edit made)
  for at in 0..made.size { made[at].id = at + 1 }

  for at in 0..unranked_count { made[at].frequency = :unranked }

  made
}

// Most of a neighborhood's shops that close do so on the same day.
fn invent(edit rng: Rng, name: Str, neighborhood: Str, closing_day: Weekday) -> Shop {
  weekly_sales = 4 + rng.below(14) + rng.below(8) * rng.below(8)
  days_of_stock = rng.between(7, 16) + rng.below(5) * rng.below(8)
  Shop {
    id: new_id,
    name,
    neighborhood,
    weekly_sales,
    shelf: (weekly_sales * days_of_stock).ceil_div(7 * 6) * 6,
    call_minutes: [10, 15, 15, 15, 20, 20][rng.below(6)],
    closed: match rng.below(20) {
      0..=4 => [closing_day]
      5 => [Weekday.all[rng.below(5)]]
      else => []
    },
    frequency: rank_by_sales(weekly_sales),
  }
}

table rank_by_sales(weekly_sales: Int) -> Frequency {
  0..=13  => :monthly
  14..=24 => :fortnightly
  else    => :weekly
}
