// Ties a calendar's rounds, which list stops in the order that they were booked, to its plan.
part of calendar

pub proof fn Calendar.stops_are_those_due(self, day: Day) {
  claim is_permutation(@rounds[day].stops.map(at => @as_plan()[at]), due_on(@as_plan(), day))

  spec shops = @as_plan()
  spec due = range_list(0, shops.size).filter(at => is_due_on(shops[at], day))
  prove every at in @rounds[day].stops + due {
    @rounds[day].stops.count_of(at) == due.count_of(at)
  } by {
    due_once(shops, day, shops.size, at)
    count_of_is_count(@rounds[day].stops, at)
  }

  permutation_map(@rounds[day].stops, due, at => shops[at])
  due_by_position(shops, day, shops.size)
}

proof fn count_of_is_count(stops: [Size], at: Size) {
  claim stops.count(stop => stop == at) == stops.count_of(at)
}

proof fn due_once(shops: [Shop], day: Day, count: Int, at: Int) {
  require 0 <= count <= shops.size
  claim range_list(0, count).filter(other => is_due_on(shops[other], day)).count_of(at)
    == Int(0 <= at < count and is_due_on(shops[at], day))

  if count > 0 { due_once(shops, day, count - 1, at) }
}

proof fn due_by_position(shops: [Shop], day: Day, count: Int) {
  require 0 <= count <= shops.size
  claim range_list(0, count).filter(at => is_due_on(shops[at], day)).map(at => shops[at])
    == due_on(shops[..count], day)

  if count > 0 { due_by_position(shops, day, count - 1) }
}

// `others` may differ from `shops` in anything that takes no time.
pub proof fn time_taken_is_time_for(stops: [Size], shops: [Shop], others: [Shop], work: WorkWeek) {
  require others.size == shops.size and every at in stops { at < shops.size }
  require every at, shop in shops {
    others[at].neighborhood == shop.neighborhood and others[at].call_minutes == shop.call_minutes
  }

  claim time_taken(stops, shops, work) == time_for(stops.map(at => others[at]), work)

  last = stops.last() else return
  earlier = stops[..stops.size - 1]
  time_taken_is_time_for(earlier, shops, others, work)
  one_more_call(earlier.map(at => others[at]), others[last], work)
}

pub proof fn Calendar.minutes_follow_the_plan(self, day: Day) {
  claim @rounds[day].minutes == time_for(due_on(@as_plan(), day), @work)

  @stops_are_those_due(day)
  time_taken_is_time_for(@rounds[day].stops, @shops, @as_plan(), @work)
  order_takes_no_time(@rounds[day].stops.map(at => @as_plan()[at]), due_on(@as_plan(), day), @work)
}

pub proof fn Calendar.totals_follow_the_plan(self, other: Calendar) {
  require is_permutation(@as_plan(), other.as_plan()) and @work == other.work
  claim every day: Day { @rounds[day].minutes == other.rounds[day].minutes }
  claim @minutes() == other.minutes() and @total_loss() == other.total_loss()

  prove every day: Day { @rounds[day].minutes == other.rounds[day].minutes } by {
    @minutes_follow_the_plan(day)
    other.minutes_follow_the_plan(day)
    order_takes_no_time(due_on(@as_plan(), day), due_on(other.as_plan(), day), @work)
  }

  @losses_follow_the_plan(@shops.size)
  other.losses_follow_the_plan(other.shops.size)
  permutation_sum(@as_plan(), other.as_plan(), shop => shop.planned_loss())
}

proof fn Calendar.losses_follow_the_plan(self, count: Int) {
  require 0 <= count <= @shops.size
  claim range_list(0, count).sum(at => @lost_units_at(at))
    == @as_plan()[..count].sum(shop => shop.planned_loss())

  if count > 0 { @losses_follow_the_plan(count - 1) }
}

proof fn Calendar.one_more_follows_the_plan(self, day: Day, shop: Shop) {
  claim @minutes_with(day, shop) == time_for(due_on(@as_plan(), day) + [shop], @work)

  spec stops = @rounds[day].stops.map(at => @as_plan()[at])
  @stops_are_those_due(day)
  time_taken_is_time_for(@rounds[day].stops, @shops, @as_plan(), @work)
  one_more_call(stops, shop, @work)
  order_takes_no_time(stops + [shop], due_on(@as_plan(), day) + [shop], @work)
}

proof fn Calendar.room_follows_the_plan(self, at: Size, first: Day) {
  require at < @shops.size
  claim @has_room(@shops[at], first) == could_join(@as_plan()[at], first, @as_plan(), @work)

  prove every day: Day {
    @minutes_with(day, @shops[at]) == time_for(due_on(@as_plan(), day) + [@as_plan()[at]], @work)
  } by {
    @one_more_follows_the_plan(day, @as_plan()[at])
  }
}

// A calendar has booked all that it can just when its days make a whole plan.
proof fn Calendar.is_plan_once_settled(self) {
  claim is_plan(@as_plan(), @work) == every at in 0..@shops.size { @is_settled(at) }

  prove every day: Day {
    time_for(due_on(@as_plan(), day), @work) <= @work.route_minutes()
  } by {
    @minutes_follow_the_plan(day)
  }

  prove every at in 0..@shops.size {
    every first: Day {
      @has_room(@shops[at], first) == could_join(@as_plan()[at], first, @as_plan(), @work)
    }
  } by {
    @room_follows_the_plan(at, first)
  }
}

// While only proposed days are booked, proposals that fit together leave room for each other.
proof fn Calendar.has_room_for_proposal(self, at: Size, first: Day) {
  require at < @shops.size and @first_days[at] is none and @shops[at].first_day == first
  require fits(@shops, @work) and @work.can_start(@shops[at], first)
  require every other, shop in @shops {
    @first_days[other] is none or @first_days[other] == shop.first_day
  }

  claim @has_room(@shops[at], first)

  prove every day: Day {
    if is_due(@shops[at].frequency, first, day) {
      @minutes_with(day, @shops[at]) <= @work.route_minutes()
    }
  } by {
    @one_more_follows_the_plan(day, @shops[at])
    booking_adds_one_call(@as_plan(), at, @shops[at], @work, day)
    asking_no_more_takes_no_longer(@as_plan().with_item_at(at, @shops[at]), @shops, @work, day)
  }
}

proof fn booking_adds_one_call(shops: [Shop], at: Size, shop: Shop, work: WorkWeek, day: Day) {
  require at < shops.size and shops[at].first_day is none and is_due_on(shop, day)
  claim time_for(due_on(shops, day) + [shop], work)
    == time_for(due_on(shops.with_item_at(at, shop), day), work)

  spec (earlier, later) = (due_on(shops[..at], day), due_on(shops[at + 1..], day))
  prove due_on(shops, day) == earlier + later
  prove shops.with_item_at(at, shop) == shops[..at] + [shop] + shops[at + 1..]
  order_takes_no_time(earlier + later + [shop], earlier + [shop] + later, work)
}
