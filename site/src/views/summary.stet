// The figures above every screen, and the list of shops that didn't fit.
import icons { Icon }
import widgets/toasts
import ../rules/calendar { Calendar }
import ../rules/shop { Shop }
import ../rules/work_week { WorkWeek }
import ../state
import ./shop_form { ShopLink }
import ./words

pub view Summary() {
  calendar = state.calendar
  lost = calendar.lost_units()
  demand = calendar.shops.sum(shop => shop.demand())
  lengths = calendar.work.cycle_days().map(day => calendar.rounds[day].minutes)
  visits = calendar.rounds.sum(round => round.stops.size)
  scheduled = calendar.first_days.count(first => first is not none)

  <dl class="summary">
    <div>
      <dt>"Lost to empty shelves"</dt>
      <dd class.loss={lost > 0}>{words.money(lost, state.settings)}</dd>
      <dd>"of {words.money(demand, state.settings)} in four weeks"</dd>
    </div>
    <div>
      <dt>"Time on the route"</dt>
      <dd>{words.duration(calendar.minutes())}</dd>
      <dd>"of {words.duration(calendar.work.capacity())} available"</dd>
    </div>
    <div>
      <dt>"Longest day"</dt>
      <dd>{words.duration(lengths.max() else 0)}</dd>
      <dd>"the shortest is {words.duration(lengths.min() else 0)}"</dd>
    </div>
    <div>
      <dt>"Shops on the calendar"</dt>
      <dd>"{scheduled} of {calendar.shops.size}"</dd>
      <dd>"{visits.with_noun("visit", "visits")} in all"</dd>
    </div>
  </dl>
}

pub view LeftOut() {
  live shops = state.calendar.left_out().sorted_by(shop => shop.name)

  if not @shops.is_empty() {
    <section class="left-out" aria-label="Shops that didn't fit">
      <h2>
        <Icon name={icons.triangle_alert}/>"{@shops.size.with_noun("shop", "shops")} didn't fit"
      </h2>
      <ul>
        for reason in Reason.all key reason {
          group = @shops.filter(shop => reason_for(shop, state.calendar.work) == reason)
          if group.is_empty() { continue }
          <li>
            <small>"{reason.label}:"</small>
            for shop in group { " " <ShopLink shop={shop}/> }
          </li>
        }
      </ul>
      <button class="small" on.click={fit_in()}>"Try to fit them in"</button>
    </section>
  }
}

table Reason    | label: Str {
  always_closed | "Closed on every working day"
  too_long      | "Longer than a day, with the drive"
  no_room       | "No day has room"
}

fn reason_for(shop: Shop, work: WorkWeek) -> Reason {
  if work.first_days(shop).is_empty() { return :always_closed }
  if shop.call_minutes + work.drive_minutes > work.day_minutes { return :too_long }
  :no_room
}

fn fit_in() {
  before = copy state.calendar
  if state.change(it => it.fit_in_the_rest()) { report_since(before) }
}

pub fn replan() {
  before = copy state.calendar
  if state.change(it => it.replan()) { report_since(before) }
}

fn report_since(before: Calendar) {
  after = state.calendar
  var moved = 0
  for at, first in after.first_days {
    if first != before.first_days[at] { moved += 1 }
  }

  if moved == 0 { return toasts.show("The planner found nothing better.") }
  left_out = after.left_out().size
  outcome = if left_out == 0 { "Every ranked shop fits" } else { "{left_out} still didn't fit" }
  toasts.show("Changed the days of {moved.with_noun("shop", "shops")}. {outcome}.")
}
