// One day's calls and its lunch, with their times.
import icons { Icon }
import locale
import ../rules/cycle { Cycle, Day, day_title }
import ../rules/itinerary { finish_of, legs_of }
import ../rules/settings { clock }
import ../state
import ./parts { PinMark, tint_of }
import ./shop_form { ShopLink }
import ./words

pub fn date_text(day: Day, shown: Cycle) -> Text {
  locale.date(state.settings.date_of(day, shown, state.today) else return "", :month_and_day)
}

pub view RunSheet(day: Day, shown: Cycle, search: Str = "", on.press: (Int, EventHandle)) {
  round = state.calendar.rounds[day]
  start = state.settings.start_minute
  legs = legs_of(state.calendar, day, state.settings.lunch_due())

  <article class="run-sheet">
    <h2>{day_title(day)} " " <small>{date_text(day, shown)}</small></h2>
    <p class="muted">
      if finish_of(legs) is some(finish) {
        "{round.stops.size.with_noun("visit", "visits")}, {clock(start)} to {clock(start + finish)}"
      } else {
        "There are no visits on this day."
      }
    </p>
    for leg in legs {
      if leg.calls[0].lunch is some(begins) {
        <ol class="between"><Lunch begins={begins}/></ol>
      }
      <section class="tinted" style.--n="{tint_of(leg.neighborhood)}">
        <h3>
          {leg.neighborhood} " "
          <small>"{words.duration(state.settings.work.drive_minutes)} drive"</small>
        </h3>
        <ol>
          for at, call in leg.calls key call.shop.id {
            if at > 0 and call.lunch is some(begins) { <Lunch begins={begins}/> }
            <li
              class.found={words.is_found(call.shop, search)}
              on.pointerdown={on.press((call.shop.id, event.handle))}
            >
              <time>{clock(start + call.arrives)}</time> " "
              <ShopLink shop={call.shop}/> " "
              <small>
                <PinMark is_pinned={call.shop.is_pinned()}/> " " {call.shop.frequency.label}
              </small>
            </li>
          }
        </ol>
      </section>
    }
  </article>
}

view Lunch(begins: Int) {
  <li class="lunch">
    <time>{clock(state.settings.start_minute + begins)}</time> " "
    <span><Icon name={icons.utensils}/>"Lunch"</span> " "
    <small>{words.duration(state.settings.work.lunch_minutes())}</small>
  </li>
}
