// The search knows a request by its position. What it proves of those holds of the requests too.
part of packing

// A request from another week is past the end.
spec fn Problem.position(self, request: Request) -> Size {
  opaque

  claim result <= @requests.size
  claim every at, other in @requests { (other == request) == (result == at) }

  prove every later, other in @requests {
    every earlier in 0..later { @requests[earlier] != other }
  } by {
    if @requests[earlier] == other { count_of_repeated(@requests, earlier, later) }
  }

  @requests.find(request) else @requests.size
}

proof fn Problem.counting(self, order: [Size], requests: [Request]) {
  require order.size == requests.size
  require every at, batch in order { batch < @requests.size and requests[at] == @requests[batch] }
  claim every request: Request {
    requests.count_of(request) == order.count_of(@position(request))
  }

  if order.size > 0 {
    @counting(order[..order.size - 1], requests[..order.size - 1])
  }
}

proof fn joining(orders: [Order], batch: Size) {
  claim orders.flat_map(order => order).count_of(batch) == times_in(orders, batch)

  if orders.size > 0 { joining(orders[..orders.size - 1], batch) }
}

proof fn Problem.comparing(self, order: [Size], other: List<Request>) {
  require every batch in order { batch < @requests.size }
  require every request: Request {
    other.count_of(request) == order.count_of(@position(request))
  }

  claim other.size == order.size
  claim if @sequencer.is_shortest(order) {
    @sequencer.takes(order) <= time_taken(other, @week.times)
  }

  positions = other.map(request => @position(request))

  @counting(positions, other)
  @sequencer.timing(@requests, @week.times, positions, other)
  prove every batch, request in @requests {
    positions.count_of(batch) == order.count_of(batch)
  } by {
    prove @position(request) == batch and other.count_of(request) == order.count_of(batch)
  }

  prove is_permutation(positions, order)
}

proof fn Packing.leaving_most_spare(self, day: Size) {
  require day < @orders.size and @problem.sequencer.knows(@orders[day])
  require @orders[day].size > most_pins_searched_exactly
    or @problem.sequencer.is_shortest(@orders[day])
  claim @leaves_most_spare(day)

  prove every other: List<Request> {
    is_same_batches = every request: Request { other.count_of(request) == @times_on(day, request) }
    if is_same_batches and other.size <= most_pins_searched_exactly {
      @problem.sequencer.takes(@orders[day]) <= time_taken(other, @week().times)
    }
  } by {
    if every request: Request { other.count_of(request) == @times_on(day, request) } {
      @problem.comparing(@orders[day], other)
    }
  }
}

proof fn Problem.laying_out(self, order: [Size], day: Timetable) {
  require day.times == @week.times and order.size == day.slots.size
  require every at, batch in order {
    batch < @requests.size and day.order()[at] == @requests[batch]
  }

  require day.slots.sum(slot => slot.minutes()) == time_taken(day.order(), day.times)
  claim if @sequencer.is_shortest(order) { day.is_in_best_order() }

  @sequencer.timing(@requests, @week.times, order, day.order())
  @counting(order, day.order())
  prove every other: List<Request> {
    if is_permutation(other, day.order()) and @sequencer.is_shortest(order) {
      @sequencer.takes(order) <= time_taken(other, day.times)
    }
  } by {
    @comparing(order, other)
  }
}
