// The figures above every screen, and the list of shops that didn't fit.
import icons { Icon }
import ../rules/shop { Shop }
import ../rules/work_week { WorkWeek }
import ../state
import ./replanning { fit_in }
import ./shop_form { ShopLink }
import ./words

pub view Summary() {
  calendar = state.calendar
  lost = calendar.lost_units()
  demand = calendar.shops.sum(shop => shop.demand())
  lengths = calendar.work.cycle_days().map(day => calendar.rounds[day].minutes)
  visits = calendar.rounds.sum(round => round.stops.size)
  scheduled = calendar.first_days.count(first => first is not none)

  <dl class="summary">
    <div>
      <dt>"Lost to empty shelves"</dt>
      <dd class.loss={lost > 0}>{words.money(lost, state.settings)}</dd>
      <dd>"of {words.money(demand, state.settings)} in four weeks"</dd>
    </div>
    <div>
      <dt>"Time on the route"</dt>
      <dd>{words.duration(calendar.minutes())}</dd>
      <dd>"of {words.duration(calendar.work.capacity())} available"</dd>
    </div>
    <div>
      <dt>"Longest day"</dt>
      <dd>{words.duration(lengths.max() else 0)}</dd>
      <dd>"the shortest is {words.duration(lengths.min() else 0)}"</dd>
    </div>
    <div>
      <dt>"Shops on the calendar"</dt>
      <dd>"{scheduled} of {calendar.shops.size}"</dd>
      <dd>"{visits.with_noun("visit", "visits")} in all"</dd>
    </div>
  </dl>
}

pub view LeftOut() {
  live shops = state.calendar.left_out().sorted_by(shop => shop.name)

  if not @shops.is_empty() {
    <section class="left-out" aria-label="Shops that didn't fit">
      <h2>
        <Icon name={icons.triangle_alert}/>"{@shops.size.with_noun("shop", "shops")} didn't fit"
      </h2>
      <ul>
        for reason in Reason.all key reason {
          group = @shops.filter(shop => reason_for(shop, state.calendar.work) == reason)
          if group.is_empty() { continue }
          <li>
            <small>"{reason.label}:"</small>
            for shop in group { " " <ShopLink shop={shop}/> }
          </li>
        }
      </ul>
      <button class="small" on.click={fit_in()}>"Try to fit them in"</button>
    </section>
  }
}

table Reason          | label: Str {
  always_closed       | "Closed on every working day"
  too_long            | "Longer than a day, with the drive"
  too_long_with_lunch | "Longer than a day, with the drive and lunch"
  no_room             | "No day has room"
}

fn reason_for(shop: Shop, work: WorkWeek) -> Reason {
  if work.first_days(shop).is_empty() { return :always_closed }
  alone = shop.call_minutes + work.drive_minutes
  if alone > work.day_minutes { return :too_long }
  if alone > work.route_minutes() { return :too_long_with_lunch }
  :no_room
}
