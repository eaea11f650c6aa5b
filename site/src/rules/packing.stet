// Decides which day each batch goes on. `fit_in` looks for room by trading, and then by dealing or
// shuffling, each of which has a part of its own.
import ./dice { Dice }
import ./flavor { fewest_washes }
import ./schedule { Schedule }
import ./sequencing {
  Opening, Order, Sequencer, most_pins_searched_exactly, most_searched_exactly, tries_for_pins,
}
import ./timetable { Timetable, end_time, time_taken }
import ./week { Request, Week }
import ./availability { Availability, can_ever_run, can_run_alone }

part fitting
part trading
part dealing
part shuffling
part ordering_pins
part blaming
part proofs/positions

// The search isn't told of a batch that can never run, since even its maker's limits would change
// how the others are searched for. If it's pinned, it's needed to say why that's refused.
pub fn is_in_play(request: Request, week: Week) -> Bool {
  request.batch.pin is not none or can_ever_run(request, week)
}

type Problem { week: Week, requests: List<Request>, sequencer: Sequencer, days: List<Opening> }
  claim every request in @requests { @week.lists(request) }
  claim every request: Request {
    @requests.count_of(request) == Int(@week.lists(request) and is_in_play(request, @week))
  }
  claim @sequencer.is_for(@requests, @week.times)
  claim @days.size == @week.open_days.size
  claim every at, day in @days { day.is_for(@requests, @week.open_days[at]) }

// `orders` has an entry for each of the week's open days.
pub type Packing { problem: Frozen<Problem>, orders: List<Order> }
  claim @orders.size == @problem.week.open_days.size

pub fn Packing.week(self) -> read Week { @problem.week }

pub spec fn Packing.times_on(self, day: Int, request: Request) -> Int {
  if 0 <= day < @orders.size { @orders[day].count_of(@problem.position(request)) } else { 0 }
}

spec fn times_in(orders: [Order], batch: Size) -> Int { orders.sum(order => order.count_of(batch)) }

pub spec fn Packing.times_placed(self, request: Request) -> Int {
  times_in(@orders, @problem.position(request))
}

// It has all that it had before, and this one batch more.
spec fn Packing.has_just_gained(self, request: Request, before: Packing) -> Bool {
  gained = before.problem.position(request)
  gained < before.problem.requests.size and every batch: Size {
    times_in(@orders, batch) == times_in(before.orders, batch) + Int(batch == gained)
  }
}

pub spec fn Packing.keeps_pins(self) -> Bool {
  opaque

  every request: Request {
    if @week().lists(request) and request.batch.pin is not none {
      @week().pinned_day(request) is some(day) and @times_on(day, request) > 0
    }
  }
}

// Each day that's short enough to search is in its best order.
pub spec fn Packing.is_sequenced(self) -> Bool {
  every day, order in @orders {
    order.size > most_searched_exactly
      or @problem.sequencer.is_best_order(order, @problem.days[day])
  }
}

pub spec fn Packing.keeps_hours(self, day: Size) -> Bool {
  day < @orders.size and @problem.sequencer.keeps_hours(@orders[day], @problem.days[day])
}

spec fn Packing.moves_no_pin_of(self, before: Packing) -> Bool {
  identical(@problem, before.problem) and every day in 0..@orders.size {
    every batch, request in @problem.requests {
      if request.batch.pin is not none and before.orders[day].count_of(batch) > 0 {
        @orders[day].count_of(batch) > 0
      }
    }
  }
}

pub fn Packing.new(week: Week) -> Packing {
  claim result.week() == week and result.is_sequenced()
  claim every request: Request { result.times_placed(request) == 0 }
  claim every day: Size {
    every request: Request { result.times_on(day, request) == 0 }
  }

  requests = week.requests().filter(request => is_in_play(request, week))
  sequencer = Sequencer(requests, week.times)
  days = week.open_days.map(hours => Opening(requests, hours))
  Packing {
    problem: Frozen.of(Problem { week, requests, sequencer, days }),
    orders: week.open_days.map(_ => Order()),
  }
}

fn Packing.position_of(self, request: Request) -> Size {
  claim result == @problem.position(request) and result < @problem.requests.size

  @problem.requests.find(request) else panic("the request isn't in play")
}

fn Problem.has_pin(self, batch: Size) -> Bool { @requests.get(batch)?.batch.pin is not none }

fn Packing.order_with(self, day: Size, request: Request) -> Order {
  claim day < @orders.size and @problem.position(request) < @problem.requests.size
  claim every batch: Size {
    result.count_of(batch)
      == @orders[day].count_of(batch) + Int(batch == @problem.position(request))
  }

  var order = copy @orders[day]
  @problem.sequencer.insert_within(edit order, @position_of(request), @problem.days[day])
  @problem.sequencer.best_order(order, @problem.days[day])
}

// Days with room come first, then those where the batch adds least, and then the emptiest.
fn Packing.days_to_try(self, request: Request) -> List<Size> {
  var choices = List<(Bool, Int, Int, Size)>()
  for day, hours in @problem.week.open_days {
    if not can_run_alone(request, hours, @problem.week) { continue }
    (after, spare) = (@fit_of(@order_with(day, request), day), @spare(day))
    choices.push((after.overrun > 0, spare - after.spare, -spare, day))
  }

  choices.sorted().map(choice => choice.3)
}

// The packing with one more batch, which has to be in play, or none if no room can be found. With
// no `shuffles` to spend, it only tries trading.
pub fn Packing.fit_in(self, request: Request, shuffles: Size = most_shuffles) -> Packing? {
  require request.batch.pin is none
  claim if result is some(fuller) { fuller.week() == @week() }
  claim if result is some(fuller) and @keeps_pins() { fuller.keeps_pins() }
  claim if result is some(fuller) and @is_sequenced() { fuller.is_sequenced() }
  claim if result is some(fuller) {
    every other: Request {
      fuller.times_placed(other) == @times_placed(other) + Int(other == request)
    }
  }

  if @is_too_full_for(request) { return none }
  if @fit_by_trading(request) is some(fuller) { return fuller }
  if shuffles == 0 { return none }
  are_few = @orders.sum(order => order.size) < most_searched_exactly
  if are_few { return @fit_by_dealing(request) }
  @fit_by_shuffling(request, @shuffles_in_the_time_of(shuffles))
}

// Whether the week would be too long with this batch, even with the fewest washes and no rinses.
fn Packing.is_too_full_for(self, request: Request) -> Bool {
  week = @problem.week
  usable = week.open_days.map(hours => max(hours.minutes() - week.times.wash, 0))
  batches =
    @orders.flat_map(order => order).map(at => @problem.requests[at].batch) + [request.batch]
  washes_between = max(fewest_washes(batches.map(batch => batch.flavor)) - usable.size, 0)
  batches.sum(batch => batch.minutes) + washes_between * week.times.wash > usable.sum()
}

// A trade only slots a batch in, since the exact search is too slow to run for each one.
fn Packing.resequence_changed_days(edit self, before: Packing) {
  claim if before.is_sequenced() and identical(before.problem, @problem) { @is_sequenced() }
  claim identical(@problem, old @problem)
  claim every batch: Size { times_in(@orders, batch) == times_in(old @orders, batch) }
  claim every day, order in @orders {
    every batch: Size { order.count_of(batch) == (old @orders)[day].count_of(batch) }
  }

  for day, order in before.orders {
    if @orders[day] != order {
      @orders[day] = @problem.sequencer.best_order(@orders[day], @problem.days[day])
    }
  }
}

pub fn Packing.add(edit self, day: Size, request: Request) {
  claim @week() == old @week()
  claim if old @is_sequenced() { @is_sequenced() }
  claim @has_just_gained(request, old self)
  claim every other: Request {
    @times_placed(other) == (old self).times_placed(other) + Int(other == request)
  }

  claim every other_day: Size {
    every other: Request {
      @times_on(other_day, other)
        == (old self).times_on(other_day, other) + Int(other_day == day and other == request)
    }
  }

  @orders[day] = @order_with(day, request)
}

// No day may be overbooked.
pub fn Packing.schedule(self) -> Schedule {
  claim result.is_for(@week())
  claim if @is_sequenced() { result.has_best_orders() }
  claim every request: Request { result.times_frozen(request) == @times_placed(request) }
  claim if @keeps_pins() { result.keeps_pins(@week()) }

  week = @problem.week
  var days = List<Timetable>()
  for day, order in @orders {
    invariant every request: Request {
      days.sum(done => done.order().count_of(request))
        == times_in(@orders[..day], @problem.position(request))
    }

    invariant if @is_sequenced() {
      every done in days { done.slots.size > 10 or done.is_in_best_order() }
    }

    invariant every at, done in days {
      every request: Request { done.order().count_of(request) == @times_on(at, request) }
    }

    requests = order.map(at => @problem.requests[at])
    proof @problem.counting(order, requests)
    timetable = Timetable(week.open_days[day], week.times, requests)
    days.push(timetable else panic("a day was overbooked"))
    proof @problem.laying_out(order, day, days[day])
  }

  Schedule(days, week.makers.size)
}
