// What follows from the way that an order is timed around its makers' hours.
part of sequencing

proof fn Sequencer.starting_sooner(self, order: [Size], sooner: Int, later: Int, day: Opening) {
  require sooner <= later
  claim if @ends(order, later, day) is some(end) {
    @ends(order, sooner, day) is some(earlier) and earlier <= end
  }

  if order.size > 0 {
    @starting_sooner(
      order[1..],
      @ready_after(order, sooner, day),
      @ready_after(order, later, day),
      day,
    )
  }
}

// When the first batch has been frozen and cleaned up after.
spec fn Sequencer.ready_after(self, order: [Size], ready: Int, day: Opening) -> Int {
  require order.size > 0

  cleaning = if order.size > 1 { @step(order[0], order[1]).minutes } else { @closing_wash }
  max(ready, day.available(order[0]).from) + (@freezing.get(order[0]) else 0) + cleaning
}

// An order that keeps the hours has time for all of its work, and for each batch by itself.
proof fn Sequencer.having_time(self, order: [Size], ready: Int, end: Int, day: Opening) {
  require @ends(order, ready, day) == some(end)
  claim ready + @takes(order) <= end <= day.hours.closes
  claim every batch in order {
    frozen = max(ready, day.available(batch).from) + (@freezing.get(batch) else 0)
    frozen <= day.available(batch).until and frozen + @closing_wash <= end
  }

  if order.size > 0 {
    @having_time(order[1..], @ready_after(order, ready, day), end, day)
  }
}

// If nobody's hours cut in, there are no waits, and only closing time matters.
pub proof fn Sequencer.running_freely(self, order: [Size], ready: Int, day: Opening) {
  require ready >= day.hours.opens and not day.cuts_any(order)
  claim @takes(order) >= 0
  claim if ready + @takes(order) <= day.hours.closes {
    @ends(order, ready, day) == some(ready + @takes(order))
  } else {
    @ends(order, ready, day) is none
  }

  if order.size > 0 {
    @running_freely(order[1..], @ready_after(order, ready, day), day)
  }
}

proof fn Sequencer.shortest_is_best(self, order: [Size], day: Opening) {
  require @is_shortest(order) and not day.cuts_any(order)
  claim @is_best_order(order, day)

  @running_freely(order, day.hours.opens, day)
  prove every other: Order {
    if is_permutation(other, order) { @is_as_good(order, other, day) }
  } by {
    @running_freely(other, day.hours.opens, day)
  }
}

// The sequencer's tables and the day's opening agree with a timetable.
pub proof fn Sequencer.timing_within(
  self,
  all: [Request],
  times: CleaningTimes,
  hours: Hours,
  day: Opening,
  order: [Size],
  requests: [Request],
  ready: Int,
) {
  require @is_for(all, times) and day.is_for(all, hours) and order.size == requests.size
  require every at, batch in order { batch < all.size and requests[at] == all[batch] }
  claim @ends(order, ready, day) == end_time(requests, ready, hours, times)

  if order.size > 0 {
    @timing_within(
      all,
      times,
      hours,
      day,
      order[1..],
      requests[1..],
      @ready_after(order, ready, day),
    )
  }
}
