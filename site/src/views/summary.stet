// The figures above every screen, and the list of shops that didn't fit.
import icons { Icon }
import widgets/toasts
import ../rules/calendar { Calendar }
import ../rules/shop { Shop }
import ../rules/work_week { WorkWeek }
import ../state
import ./shop_form { ShopLink }
import ./words

pub view Summary() {
  calendar = state.calendar
  lost = calendar.lost_units()
  demand = calendar.shops.sum(shop => shop.demand())
  lengths = calendar.work.cycle_days().map(day => calendar.rounds[day].minutes)
  visits = calendar.rounds.sum(round => round.stops.size)
  scheduled = calendar.first_days.count(first => first is not none)

  <dl class="summary">
    <div>
      <dt>"Lost to empty shelves"</dt>
      <dd class.loss={lost > 0}>{words.money(lost, state.settings)}</dd>
      <dd>"of {words.money(demand, state.settings)} in four weeks"</dd>
    </div>
    <div>
      <dt>"Time on the route"</dt>
      <dd>{words.duration(calendar.minutes())}</dd>
      <dd>"of {words.duration(calendar.work.capacity())} available"</dd>
    </div>
    <div>
      <dt>"Longest day"</dt>
      <dd>{words.duration(lengths.max() else 0)}</dd>
      <dd>"the shortest is {words.duration(lengths.min() else 0)}"</dd>
    </div>
    <div>
      <dt>"Shops on the calendar"</dt>
      <dd>"{scheduled} of {calendar.shops.size}"</dd>
      <dd>"{visits.with_noun("visit", "visits")} in all"</dd>
    </div>
  </dl>
}

pub view LeftOut() {
  live shops = state.calendar.left_out().sorted_by(shop => shop.name)

  if not @shops.is_empty() {
    <section class="left-out" aria-label="Shops that didn't fit">
      <h2>
        <Icon name={icons.triangle_alert}/>"{@shops.size.with_noun("shop", "shops")} didn't fit"
      </h2>
      <ul>
        for reason in Reason.all key reason {
          group = @shops.filter(shop => reason_for(shop, state.calendar.work) == reason)
          if group.is_empty() { continue }
          <li>
            <small>"{reason.label}:"</small>
            for shop in group { " " <ShopLink shop={shop}/> }
          </li>
        }
      </ul>
      <button class="small" on.click={fit_in()}>"Try to fit them in"</button>
    </section>
  }
}

table Reason          | label: Str {
  always_closed       | "Closed on every working day"
  too_long            | "Longer than a day, with the drive"
  too_long_with_lunch | "Longer than a day, with the drive and lunch"
  no_room             | "No day has room"
}

fn reason_for(shop: Shop, work: WorkWeek) -> Reason {
  if work.first_days(shop).is_empty() { return :always_closed }
  alone = shop.call_minutes + work.drive_minutes
  if alone > work.day_minutes { return :too_long }
  if alone > work.route_minutes() { return :too_long_with_lunch }
  :no_room
}

fn fit_in() {
  before = copy state.calendar
  if not state.change(it => it.fit_in_the_rest()) { return }
  booked = before.left_out().size - state.calendar.left_out().size
  if booked == 0 {
    return toasts.show(
      "No room was found, so nothing has changed. Replan, on the calendar, may drop other shops for these."
    )
  }

  moved = (changed_since(before) - booked).with_noun("other", "others")
  toasts.show("Booked {booked.with_noun("shop", "shops")} and moved {moved}. {outcome()}.")
}

pub fn replan() {
  before = copy state.calendar
  if not state.change(it => it.replan()) { return }
  moved = changed_since(before)
  if moved == 0 { return toasts.show("The planner found nothing better.") }
  toasts.show("Changed the days of {moved.with_noun("shop", "shops")}. {outcome()}.")
}

// The number of shops that have gained, lost or changed their days.
fn changed_since(before: Calendar) -> Int {
  var count = 0
  for at, first in state.calendar.first_days {
    if first != before.first_days[at] { count += 1 }
  }

  count
}

fn outcome() -> Text {
  left_out = state.calendar.left_out().size
  if left_out == 0 { "Every ranked shop fits" } else { "{left_out} still didn't fit" }
}
