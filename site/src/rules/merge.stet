// Another tab may save while a form is open. The form then keeps what's been changed in it, and
// takes the rest from that tab. `was` is the saved value that both began with.
import ./cycle { Weekday }

pub fn merged<T: Equal + Copy>(was: T, mine: T, theirs: T) -> T {
  if mine == was { theirs } else { mine }
}

// Each day has its own checkbox, so each is merged by itself.
pub fn merged_days(was: [Weekday], mine: [Weekday], theirs: [Weekday]) -> List<Weekday> {
  Weekday.all.filter(day => merged(was.has(day), mine.has(day), theirs.has(day)))
}
