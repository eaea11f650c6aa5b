// The search knows a request by its position. What it proves of those holds of the requests too.
part of packing

// A request that's from another week, or isn't in play, is past the end.
spec fn Problem.position(self, request: Request) -> Size {
  opaque

  claim result <= @requests.size
  claim every at, other in @requests { (other == request) == (result == at) }

  prove every later, other in @requests {
    every earlier in 0..later { @requests[earlier] != other }
  } by {
    if @requests[earlier] == other { count_of_repeated(@requests, earlier, later) }
  }

  @requests.find(request) else @requests.size
}

proof fn Problem.counting(self, order: [Size], requests: [Request]) {
  require order.size == requests.size
  require every at, batch in order { batch < @requests.size and requests[at] == @requests[batch] }
  claim every request: Request {
    requests.count_of(request) == order.count_of(@position(request))
  }

  if order.size > 0 {
    @counting(order[..order.size - 1], requests[..order.size - 1])
  }
}

proof fn joining(orders: [Order], batch: Size) {
  claim orders.flat_map(order => order).count_of(batch) == times_in(orders, batch)

  if orders.size > 0 { joining(orders[..orders.size - 1], batch) }
}

// These requests are the batches of `order`, in some order, which `positions` has.
proof fn Problem.comparing(self, order: [Size], other: List<Request>, positions: [Size]) {
  require every batch in order { batch < @requests.size }
  require every request: Request {
    other.count_of(request) == order.count_of(@position(request))
  }

  require positions == other.map(request => @position(request))
  claim is_permutation(positions, order) and other.size == order.size
  claim every at, batch in positions { batch < @requests.size and other[at] == @requests[batch] }

  prove every batch, request in @requests {
    positions.count_of(batch) == order.count_of(batch)
  } by {
    prove @position(request) == batch and other.count_of(request) == order.count_of(batch)
  }

  prove is_permutation(positions, order)
}

proof fn Problem.being_shortest(self, order: [Size], other: List<Request>) {
  require every batch in order { batch < @requests.size }
  require every request: Request {
    other.count_of(request) == order.count_of(@position(request))
  }

  claim other.size == order.size
  claim if @sequencer.is_shortest(order) {
    @sequencer.takes(order) <= time_taken(other, @week.times)
  }

  spec positions = other.map(request => @position(request))
  @comparing(order, other, positions)
  @sequencer.timing(@requests, @week.times, positions, other)
}

proof fn Problem.being_best(self, order: [Size], day: Size, other: List<Request>) {
  require day < @days.size and every batch in order { batch < @requests.size }
  require every request: Request {
    other.count_of(request) == order.count_of(@position(request))
  }

  spec hours = @week.open_days[day]
  claim other.size == order.size
  claim if @sequencer.is_best_order(order, @days[day])
      and end_time(other, hours.opens, hours, @week.times) is some(end) {
    (own, theirs) = (@sequencer.takes(order), time_taken(other, @week.times))
    @sequencer.ends(order, hours.opens, @days[day]) is some(own_end)
      and (own < theirs or (own == theirs and own_end <= end))
  }

  spec positions = other.map(request => @position(request))
  @comparing(order, other, positions)
  @sequencer.timing(@requests, @week.times, positions, other)
  @sequencer.timing_within(@requests, @week.times, hours, @days[day], positions, other, hours.opens)
}

proof fn Packing.taking_least(self, day: Size, order: [Size]) {
  require day < @orders.size and @problem.sequencer.knows(order)
  require every batch: Size { order.count_of(batch) == @orders[day].count_of(batch) }
  require order.size > most_pins_searched_exactly or @problem.sequencer.is_shortest(order)
  claim @takes_at_least(@problem.sequencer.takes(order), day)

  prove every other: List<Request> {
    if @has_just(day, other) and other.size <= most_pins_searched_exactly {
      @problem.sequencer.takes(order) <= time_taken(other, @week().times)
    }
  } by {
    @problem.being_shortest(order, other)
  }
}

proof fn Packing.clashing(self, day: Size) {
  require day < @orders.size and @problem.sequencer.knows(@orders[day])
  require @is_sequenced() and not @keeps_hours(day) and @problem.days[day].cuts_any(@orders[day])
  claim @has_a_clash(day)

  spec hours = @week().open_days[day]
  prove every batch in @orders[day] {
    batch < @problem.requests.size and @times_on(day, @problem.requests[batch]) > 0
  }

  prove every other: List<Request> {
    if @has_just(day, other) and other.size <= most_searched_exactly {
      end_time(other, hours.opens, hours, @week().times) is none
    }
  } by {
    @problem.being_best(@orders[day], day, other)
  }
}

proof fn Problem.laying_out(self, order: [Size], at: Size, day: Timetable) {
  require at < @days.size and day.hours == @week.open_days[at]
  require day.times == @week.times and order.size == day.slots.size
  require every place, batch in order {
    batch < @requests.size and day.order()[place] == @requests[batch]
  }

  require day.slots.sum(slot => slot.minutes()) == time_taken(day.order(), day.times)
  require end_time(day.order(), day.hours.opens, day.hours, day.times) == day.end()
  claim if @sequencer.is_best_order(order, @days[at]) { day.is_in_best_order() }

  @sequencer.timing(@requests, @week.times, order, day.order())
  @sequencer.timing_within(
    @requests,
    @week.times,
    day.hours,
    @days[at],
    order,
    day.order(),
    day.hours.opens,
  )
  @counting(order, day.order())
  prove every other: List<Request> {
    if is_permutation(other, day.order())
        and @sequencer.is_best_order(order, @days[at])
        and end_time(other, day.hours.opens, day.hours, day.times) is some(end) {
      (own, theirs) = (@sequencer.takes(order), time_taken(other, day.times))
      own < theirs or (own == theirs and day.end() <= end)
    }
  } by {
    @being_best(order, at, other)
  }
}
