// What "Try to fit them in" and Replan do, and how each reports what it has changed.
import widgets/toasts
import ../rules/calendar { Calendar }
import ../state

pub fn fit_in() {
  before = copy state.calendar
  if not state.change(it => it.fit_in_the_rest()) { return }
  booked = before.left_out().size - state.calendar.left_out().size
  if booked == 0 {
    return toasts.show(
      "No room was found, so nothing has changed. Replan, on the calendar, may drop other shops for these."
    )
  }

  moved = (changed_since(before) - booked).with_noun("other", "others")
  toasts.show("Booked {booked.with_noun("shop", "shops")} and moved {moved}. {outcome()}.")
}

pub fn replan() {
  before = copy state.calendar
  if not state.change(it => it.replan()) { return }
  moved = changed_since(before)
  if moved == 0 { return toasts.show("The planner found nothing better.") }
  toasts.show("Changed the days of {moved.with_noun("shop", "shops")}. {outcome()}.")
}

// The number of shops that have gained, lost or changed their days.
fn changed_since(before: Calendar) -> Int {
  var count = 0
  for at, first in state.calendar.first_days {
    if first != before.first_days[at] { count += 1 }
  }

  count
}

fn outcome() -> Text {
  left_out = state.calendar.left_out().size
  if left_out == 0 { "Every ranked shop fits" } else { "{left_out} still didn't fit" }
}
