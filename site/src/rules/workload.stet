// A draft of the calendar, in which it's cheap to try a shop on a day and take it off again. A day
// may run over here, since only a Calendar is ever shown.
import ./calendar { Calendar }
import ./cycle { Day, Frequency }
import ./shop { Name, Shop }
import ./slot { Slot }
import ./work_week { WorkWeek }

// A day's cost is the square of its minutes, so even days are cheapest. Minutes past the average
// count this many times more.
const long_day_weight = 16

// One more drive to a neighborhood costs as much as running this many minutes past the average.
const drive_weight = 25

// `neighborhood` numbers the shops' neighborhoods from 0.
pub data Job { neighborhood: Size, minutes: Int }

pub data Relief { minutes: Int = 0, overtime: Int = 0, cost: Int = 0 }

pub type Workload {
  pub readonly jobs: List<Job>,
  pub readonly neighborhood_count: Size,
  pub readonly slots: List<Slot?>,
  pub readonly minutes: List<Int>,
  // The number of stops in each neighborhood on each day.
  stops: List<Int>,
  drives: Int = 0,
  route_minutes: Int,
  drive_minutes: Int,
  average_minutes: Int,
}

pub fn Workload.empty(shops: [Shop], work: WorkWeek) -> Workload {
  var numbers = Map<Name, Size>(), jobs = List<Job>()
  for shop in shops {
    next = numbers.size
    jobs.push(Job {
      neighborhood: numbers.get_or_insert(shop.neighborhood, next),
      minutes: shop.call_minutes,
    })
  }

  Workload {
    jobs,
    neighborhood_count: numbers.size,
    slots: List.filled(shops.size, none),
    minutes: List.filled(cycle.days, 0),
    stops: List.filled(numbers.size * cycle.days, 0),
    route_minutes: work.route_minutes(),
    drive_minutes: work.drive_minutes,
    // A light week isn't worth evening out at the price of splitting neighbors.
    average_minutes: max(least_average(shops, work), work.route_minutes() / 2),
  }
}

pub fn Workload.of(calendar: Calendar) -> Workload {
  var load = Workload.empty(calendar.shops, calendar.work)
  for at, shop in calendar.shops {
    if calendar.first_days[at] is some(first) {
      load.set(at, Slot { frequency: shop.frequency, first })
    }
  }

  load
}

// The average day, if every neighborhood were driven to as seldom as its shops allow.
fn least_average(shops: [Shop], work: WorkWeek) -> Int {
  var drives = Map<Name, Int>()
  for shop in shops {
    edit count = drives.get_or_insert(shop.neighborhood, 0)
    count = max(count, shop.frequency.visits)
  }

  calls = shops.sum(shop => shop.call_minutes * shop.frequency.visits)
  (calls + drives.values().sum() * work.drive_minutes) / max(1, work.cycle_days().size)
}

// Moves a shop to a slot, or off the calendar, whether or not there's room.
pub fn Workload.set(edit self, at: Size, slot: Slot?) {
  if @slots[at] is some(was) { @count_visits(@jobs[at], was, -1) }
  if slot is some(now) { @count_visits(@jobs[at], now, 1) }
  @slots[at] = slot
}

fn Workload.count_visits(edit self, job: Job, slot: Slot, change: Int) {
  for day in slot.first..cycle.days by slot.frequency.gap() {
    cell = job.neighborhood * cycle.days + day
    drives = min(@stops[cell] + change, 1) - min(@stops[cell], 1)
    @stops[cell] += change
    @drives += drives
    @minutes[day] += change * job.minutes + drives * @drive_minutes
  }
}

// What it would cost to put a shop that has no slot in this one, or none if it wouldn't fit.
pub fn Workload.added_cost(self, at: Size, slot: Slot) -> Int? {
  job = @jobs[at]
  var cost = 0
  for day in slot.first..cycle.days by slot.frequency.gap() {
    drives = if @stops[job.neighborhood * cycle.days + day] == 0 { 1 } else { 0 }
    longer = @minutes[day] + job.minutes + drives * @drive_minutes
    if longer > @route_minutes { return none }
    cost += @day_cost(longer) - @day_cost(@minutes[day]) + drives * overrun_cost(drive_weight)
  }

  cost
}

// What would be saved if a shop kept just these of its days.
pub fn Workload.relief(self, at: Size, kept: Slot) -> Relief {
  (job, slot) = (@jobs[at], @slots[at] else panic("it has days"))
  var saved = Relief {}
  for day in slot.first..cycle.days by slot.frequency.gap() {
    if kept.has(day) { continue }
    drives = if @stops[job.neighborhood * cycle.days + day] == 1 { 1 } else { 0 }
    freed = job.minutes + drives * @drive_minutes
    saved.minutes += freed
    saved.overtime += min(freed, max(0, @minutes[day] - @route_minutes))
    saved.cost += @day_cost(@minutes[day])
      - @day_cost(@minutes[day] - freed)
      + drives * overrun_cost(drive_weight)
  }

  saved
}

// Whether any of these slots has room for a shop, once it has left its own. It changes nothing.
pub fn Workload.could_move(edit self, at: Size, slots: [Slot]) -> Bool {
  usual = copy @slots[at]
  @set(at, none)
  has_room = slots.any(slot => @added_cost(at, slot) is not none)
  @set(at, usual)
  has_room
}

// Moves a shop to whichever of these slots costs least, with no more than `budget` minutes in all.
pub fn Workload.move_to_cheapest(edit self, at: Size, slots: [Slot], budget: Int) {
  var best = copy @slots[at], least = @cost()
  for slot in slots {
    @set(at, slot)
    cost = @cost()
    if cost < least and @overtime() == 0 and @minutes.sum() <= budget {
      (best, least) = (slot, cost)
    }
  }

  @set(at, best)
}

// It's lower when the days are more even, and when neighbors share their days.
pub fn Workload.cost(self) -> Int {
  @minutes.sum(minutes => @day_cost(minutes)) + @drives * overrun_cost(drive_weight)
}

fn Workload.day_cost(self, minutes: Int) -> Int {
  minutes * minutes + overrun_cost(max(0, minutes - @average_minutes))
}

// The cost of a day that runs this many minutes past the average.
pub fn overrun_cost(minutes: Int) -> Int { long_day_weight * minutes * minutes }

// The minutes by which days exceed the working hours, added up.
pub fn Workload.overtime(self) -> Int { @minutes.sum(minutes => max(0, minutes - @route_minutes)) }

pub fn Workload.overtime_on(self, day: Day) -> Int { max(0, @minutes[day] - @route_minutes) }

// No less than a shop frees by leaving a day, if up to `others` leave with it. Its drive is only
// saved if all its neighbors go, so it's shared among them, less one that may be promoted away.
pub fn Workload.most_freed(self, at: Size, day: Day, others: Int) -> Int {
  job = @jobs[at]
  neighbors = @stops[job.neighborhood * cycle.days + day] - 1
  job.minutes + if neighbors > others { 0 } else { Int(@drive_minutes).ceil_div(max(1, neighbors)) }
}

pub fn Workload.is_on_overlong_day(self, at: Size) -> Bool {
  slot = @slots[at] else return false
  for day in slot.first..cycle.days by slot.frequency.gap() {
    if @minutes[day] > @route_minutes { return true }
  }

  false
}

// The slots that a shop could have in a column, if there's time for it.
pub fn slots_for(shop: Shop, frequency: Frequency, work: WorkWeek) -> List<Slot> {
  work.first_days(Shop { ..shop, frequency }).map(first => Slot { frequency, first })
}

// The shops, with the columns and days that they have in this draft.
pub fn Workload.proposal(self, shops: [Shop]) -> List<Shop> {
  List.filled_by(shops.size, at => match @slots[at] {
    some(slot) => Shop { ..shops[at], frequency: slot.frequency, first_day: slot.first }
    none => Shop { ..shops[at], first_day: none }
  })
}
