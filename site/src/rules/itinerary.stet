// A day's stops in the order that they're made, a neighborhood at a time.
import ./calendar { Calendar }
import ./cycle { Day }
import ./shop { Name, Shop }

// `arrives` is in minutes from the start of the day's work.
pub data Call { shop: Shop, arrives: Int }

// The drive to a neighborhood, and the calls that are made there.
pub data Leg { key neighborhood: Name, calls: List<Call> }

// Neighborhoods and their shops go by name, so that the order is the same from week to week.
pub fn legs_of(calendar: Calendar, day: Day) -> List<Leg> {
  shops = calendar.rounds[day].stops.map(at => calendar.shops[at])
  var legs = List<Leg>(), clock = 0
  for shop in shops.sorted_by(shop => (shop.neighborhood, shop.name)) {
    if legs.last()?.neighborhood != shop.neighborhood {
      legs.push(Leg { neighborhood: shop.neighborhood, calls: [] })
      clock += calendar.work.drive_minutes
    }

    legs[legs.size - 1].calls.push(Call { shop, arrives: clock })
    clock += shop.call_minutes
  }

  legs
}
