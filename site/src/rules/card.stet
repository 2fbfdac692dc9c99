// What the board's cards and the table's rows say of each shop.
import ./calendar { Calendar }
import ./cycle { Day, Frequency, Weekday, week_of, weekday_of }
import ./shop { Shop }
import ./slot { Slot }

// `days` says when it's visited, in words.
pub data Card { shop: Shop, is_left_out: Bool, days: Text, lost_units: Int }

pub fn cards_of(calendar: Calendar) -> List<Card> {
  claim result.size == calendar.shops.size
  claim every at, card in result { is_true(card, calendar, at) }

  List.filled_by(calendar.shops.size, at => card_at(calendar, at))
}

// One column's cards, in the board's order.
pub fn cards_in(cards: [Card], column: Frequency) -> List<Card> {
  claim result.map(card => card.shop)
    == cards.map(card => card.shop).filter(shop => shop.frequency == column)
  claim every card in result { cards.has(card) }

  cards.filter(card => card.shop.frequency == column)
}

spec fn is_true(card: Card, calendar: Calendar, at: Int) -> Bool {
  require 0 <= at < calendar.shops.size

  is_ranked = card.shop.frequency != :unranked
  is_visited = any day: Day { calendar.rounds[day].stops.has(at) }
  card.shop == calendar.shops[at]
    and card.lost_units == calendar.lost_units_at(at)
    and card.is_left_out == (is_ranked and not is_visited)
    and if is_visited {
      any weekday: Weekday {
        any week in 1..=4 { names_its_days(card, calendar, at, weekday, week) }
      }
    } else {
      card.days == if is_ranked { "Doesn't fit" } else { "No visits" }
    }
}

// The card names this weekday and some weeks, and the shop is a stop on just those days.
spec fn names_its_days(
  card: Card,
  calendar: Calendar,
  at: Int,
  weekday: Weekday,
  week: Int,
) -> Bool {
  every day: Day {
    (words, is_its_week) = match card.shop.frequency {
      :weekly => ("Every {weekday.short}", true)
      :fortnightly => (
        "{weekday.short}, wk {week} & {week + 2}",
        week <= 2 and (week_of(day) == week or week_of(day) == week + 2),
      )
      else => ("{weekday.short}, wk {week}", week_of(day) == week)
    }

    card.days == words
      and calendar.rounds[day].stops.has(at) == (weekday_of(day) == weekday and is_its_week)
  }
}

fn card_at(calendar: Calendar, at: Size) -> Card {
  require at < calendar.shops.size
  claim is_true(result, calendar, at)

  (shop, first_day) = (calendar.shops[at], calendar.first_days[at])
  card = Card {
    shop,
    is_left_out: shop.frequency != :unranked and first_day is none,
    days: visit_days(shop.frequency, first_day),
    lost_units: calendar.lost_units_at(at),
  }

  prove if first_day is some(first) {
    calendar.rounds[first].stops.has(at)
      and names_its_days(card, calendar, at, weekday_of(first), week_of(first))
  }

  card
}

fn visit_days(frequency: Frequency, first_day: Day?) -> Text {
  if frequency == :unranked { return "No visits" }
  first = first_day else return "Doesn't fit"
  Slot { frequency, first }.label()
}

expect visit_days(:fortnightly, 9) == "Wed, wk 2 & 4"
