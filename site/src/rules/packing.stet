// Decides which day each batch goes on.
import ./dealing { Room, deal, holder_of }
import ./dice { Dice }
import ./flavor { fewest_washes }
import ./schedule { Schedule }
import ./sequencing {
  Order, Sequencer, most_pins_searched_exactly, most_searched_exactly, tries_for_pins,
}
import ./timetable { Timetable, time_taken }
import ./week { Request, Week }

part shuffling
part proofs/positions

type Problem { week: Week, requests: List<Request>, sequencer: Sequencer }
  claim every request in @requests { @week.lists(request) }
  claim every request: Request { @requests.count_of(request) == Int(@week.lists(request)) }
  claim @sequencer.is_for(@requests, @week.times)

// `orders` has an entry for each of the week's open days.
pub type Packing { problem: Frozen<Problem>, orders: List<Order> }
  claim @orders.size == @problem.week.open_days.size

pub spec fn Packing.week(self) -> Week { @problem.week }

pub spec fn Packing.times_on(self, day: Int, request: Request) -> Int {
  if 0 <= day < @orders.size { @orders[day].count_of(@problem.position(request)) } else { 0 }
}

spec fn times_in(orders: [Order], batch: Size) -> Int { orders.sum(order => order.count_of(batch)) }

pub spec fn Packing.times_placed(self, request: Request) -> Int {
  times_in(@orders, @problem.position(request))
}

// It has all that it had before, and this one batch more.
spec fn Packing.has_just_gained(self, request: Request, before: Packing) -> Bool {
  gained = before.problem.position(request)
  gained < before.problem.requests.size and every batch: Size {
    times_in(@orders, batch) == times_in(before.orders, batch) + Int(batch == gained)
  }
}

pub spec fn Packing.keeps_pins(self) -> Bool {
  opaque

  every request: Request {
    if @week().lists(request) and request.batch.pin is not none {
      @week().pinned_day(request) is some(day) and @times_on(day, request) > 0
    }
  }
}

// Each day that's short enough to search is in its shortest order.
pub spec fn Packing.is_sequenced(self) -> Bool {
  every order in @orders {
    order.size > most_searched_exactly or @problem.sequencer.is_shortest(order)
  }
}

// No order of the day's batches would leave more time, unless there are too many to search.
pub spec fn Packing.leaves_most_spare(self, day: Size) -> Bool {
  day < @orders.size and every other: List<Request> {
    is_same_batches = every request: Request { other.count_of(request) == @times_on(day, request) }
    if is_same_batches and other.size <= most_pins_searched_exactly {
      @problem.sequencer.takes(@orders[day]) <= time_taken(other, @week().times)
    }
  }
}

spec fn Packing.moves_no_pin_of(self, before: Packing) -> Bool {
  identical(@problem, before.problem) and every day in 0..@orders.size {
    every batch, request in @problem.requests {
      if request.batch.pin is not none and before.orders[day].count_of(batch) > 0 {
        @orders[day].count_of(batch) > 0
      }
    }
  }
}

pub fn Packing.new(week: Week) -> Packing {
  claim result.week() == week and result.is_sequenced()
  claim every request: Request { result.times_placed(request) == 0 }
  claim every day: Size {
    every request: Request { result.times_on(day, request) == 0 }
  }

  requests = week.requests()
  sequencer = Sequencer(requests, week.times)
  Packing {
    problem: Frozen.of(Problem { week, requests, sequencer }),
    orders: week.open_days.map(_ => Order()),
  }
}

fn Packing.length(self, order: [Size]) -> Int { @problem.sequencer.length(order) }
fn Packing.capacity(self, day: Size) -> Int { @problem.week.open_days[day].minutes() }

// This is negative if the day is overbooked.
pub fn Packing.spare(self, day: Size) -> Int { @capacity(day) - @length(@orders[day]) }

fn Packing.spare_by_day(self) -> List<Int> { List.filled_by(@orders.size, day => @spare(day)) }

fn Packing.is_overbooked(self) -> Bool {
  for day in 0..@orders.size {
    if @spare(day) < 0 { return true }
  }

  false
}

fn Packing.position_of(self, request: Request) -> Size {
  claim result == @problem.position(request) and result < @problem.requests.size

  @problem.requests.find(request) else panic("the request is from another week")
}

fn Problem.has_pin(self, batch: Size) -> Bool { @requests.get(batch)?.batch.pin is not none }

fn Packing.order_with(self, day: Size, request: Request) -> Order {
  claim day < @orders.size and @problem.position(request) < @problem.requests.size
  claim every batch: Size {
    result.count_of(batch)
      == @orders[day].count_of(batch) + Int(batch == @problem.position(request))
  }

  var order = copy @orders[day]
  @problem.sequencer.insert(edit order, @position_of(request))
  @problem.sequencer.shortest(order)
}

// How much longer the day would be with this batch, and with any cleaning that it brings.
pub fn Packing.minutes_added(self, day: Size, request: Request) -> Int {
  @length(@order_with(day, request)) - @length(@orders[day])
}

// Days with room come first, then those where the batch adds least, and then the emptiest.
fn Packing.days_to_try(self, request: Request) -> List<Size> {
  var choices = List<(Bool, Int, Int, Size)>()
  for day in 0..@orders.size {
    if @capacity(day) < request.batch.minutes + @problem.week.times.wash { continue }
    (added, spare) = (@minutes_added(day, request), @spare(day))
    choices.push((added > spare, added, -spare, day))
  }

  choices.sorted().map(choice => choice.3)
}

// The packing with one more batch, or none if no room can be found. With no `shuffles` to spend,
// it only tries trading.
pub fn Packing.fit_in(self, request: Request, shuffles: Size = most_shuffles) -> Packing? {
  require request.batch.pin is none
  claim if result is some(fuller) { fuller.week() == @week() }
  claim if result is some(fuller) and @keeps_pins() { fuller.keeps_pins() }
  claim if result is some(fuller) and @is_sequenced() { fuller.is_sequenced() }
  claim if result is some(fuller) {
    every other: Request {
      fuller.times_placed(other) == @times_placed(other) + Int(other == request)
    }
  }

  if @is_hopeless(request) { return none }
  if @fit_by_trading(request) is some(fuller) { return fuller }
  if shuffles == 0 { return none }
  are_few = @orders.sum(order => order.size) < most_searched_exactly
  if are_few { @fit_by_dealing(request) } else { @fit_by_shuffling(request, shuffles) }
}

// A day that's full still takes the batch if it can trade its way back within its hours.
fn Packing.fit_by_trading(self, request: Request) -> Packing? {
  claim if result is some(fuller) { fuller.moves_no_pin_of(self) }
  claim if result is some(fuller) and @is_sequenced() { fuller.is_sequenced() }
  claim if result is some(fuller) { fuller.has_just_gained(request, self) }

  // Trading seldom saves enough cleaning to make up for too few spare minutes.
  if @spare_by_day().sum() < request.batch.minutes { return none }
  for day in @days_to_try(request) {
    var attempt = copy self
    attempt.add(day, request)
    attempt.rearrange()
    if attempt.is_overbooked() { continue }
    attempt.resequence_changed_days(self)
    return attempt
  }

  none
}

// Trading misses room that takes several moves at once. This tries every arrangement, so it's only
// for a few batches.
fn Packing.fit_by_dealing(self, request: Request) -> Packing? {
  require request.batch.pin is none
  claim if result is some(fuller) { fuller.moves_no_pin_of(self) }
  claim if result is some(fuller) and @is_sequenced() { fuller.is_sequenced() }
  claim if result is some(fuller) { fuller.has_just_gained(request, self) }

  batches = @orders.flat_map(order => order) + [@position_of(request)]
  prove every other: Size {
    batches.count_of(other) == times_in(@orders, other) + Int(other == @problem.position(request))
  } by {
    joining(@orders, other)
  }

  rooms = List.filled_by(@orders.size, day => @room_on(day, batches))
  hands = try deal(@problem.sequencer.shortest_lengths(batches), rooms)
  var orders = @pins_by_day()
  for at, batch in batches {
    invariant every other: Size {
      times_in(orders, other)
        == if @problem.has_pin(other) {
          times_in(@orders, other)
        } else {
          batches[..at].count_of(other)
        }
    }

    if not @problem.has_pin(batch) { orders[holder_of(at, hands)].push(batch) }
  }

  var dealt = Packing { problem: @problem, orders }
  dealt.resequence_changed_days(self)
  dealt
}

fn Packing.pins_by_day(self) -> List<Order> {
  claim result.size == @orders.size
  claim every day, pins in result {
    every batch: Size {
      pins.count_of(batch) == if @problem.has_pin(batch) { @orders[day].count_of(batch) } else { 0 }
    }
  }

  claim every batch: Size {
    times_in(result, batch) == if @problem.has_pin(batch) { times_in(@orders, batch) } else { 0 }
  }

  var pins = List<Order>()
  for order in @orders { pins.push(order.filter(batch => @problem.has_pin(batch))) }

  pins
}

// Whether the week would be too long with this batch, even with the fewest washes and no rinses.
fn Packing.is_hopeless(self, request: Request) -> Bool {
  week = @problem.week
  usable = week.open_days.map(hours => max(hours.minutes() - week.times.wash, 0))
  if usable.all(day => day < request.batch.minutes) { return true }
  batches =
    @orders.flat_map(order => order).map(at => @problem.requests[at].batch) + [request.batch]
  washes_between = max(fewest_washes(batches.map(batch => batch.flavor)) - usable.size, 0)
  batches.sum(batch => batch.minutes) + washes_between * week.times.wash > usable.sum()
}

fn Packing.room_on(self, day: Size, batches: [Size]) -> Room {
  var barred = 0
  for at, batch in batches {
    if @problem.has_pin(batch) and not @orders[day].has(batch) { barred |= 1 << at }
  }

  Room { minutes: @capacity(day), barred }
}

// A trade only slots a batch in, since the exact search is too slow to run for each one.
fn Packing.resequence_changed_days(edit self, before: Packing) {
  claim if before.is_sequenced() and identical(before.problem, @problem) { @is_sequenced() }
  claim identical(@problem, old @problem)
  claim every batch: Size { times_in(@orders, batch) == times_in(old @orders, batch) }
  claim every day, order in @orders {
    every batch: Size { order.count_of(batch) == (old @orders)[day].count_of(batch) }
  }

  for day, order in before.orders {
    if @orders[day] != order { @orders[day] = @problem.sequencer.shortest(@orders[day]) }
  }
}

pub fn Packing.add(edit self, day: Size, request: Request) {
  claim @week() == old @week()
  claim if old @is_sequenced() { @is_sequenced() }
  claim @has_just_gained(request, old self)
  claim every other: Request {
    @times_placed(other) == (old self).times_placed(other) + Int(other == request)
  }

  claim every other_day: Size {
    every other: Request {
      @times_on(other_day, other)
        == (old self).times_on(other_day, other) + Int(other_day == day and other == request)
    }
  }

  @orders[day] = @order_with(day, request)
}

pub fn Packing.search_harder(edit self, day: Size) {
  claim @leaves_most_spare(day)
  claim @week() == old @week()
  claim if old @is_sequenced() { @is_sequenced() }
  claim every request: Request { @times_placed(request) == (old self).times_placed(request) }
  claim every any_day: Size {
    every request: Request {
      @times_on(any_day, request) == (old self).times_on(any_day, request)
    }
  }

  @orders[day] = @problem.sequencer.shortest(
    @orders[day],
    most_searched: most_pins_searched_exactly,
    tries: tries_for_pins,
  )
  proof @leaving_most_spare(day)
}

// Moves and swaps unpinned batches between days, until no one trade would help.
fn Packing.rearrange(edit self) {
  claim @moves_no_pin_of(old self)
  claim every batch: Size { times_in(@orders, batch) == times_in(old @orders, batch) }

  var has_traded = true
  while has_traded {
    has_traded = false
    for first in 0..@orders.size {
      for second in (first + 1)..@orders.size {
        while @trade(first, second) { has_traded = true }
      }
    }
  }
}

// A day's side of a trade: the batch that it gives up, if any, and those that it keeps.
data Offer { gives: Size?, keeps: Order, length: Int }

// No pin is offered, and the day keeps all but what it gives.
spec fn Offer.is_from(self, order: [Size], problem: Problem) -> Bool {
  opaque

  if @gives is some(given) and problem.has_pin(given) { return false }
  every batch: Size {
    @keeps.count_of(batch) + Int(@gives == batch) == order.count_of(batch)
  }
}

fn Packing.offers(self, day: Size) -> List<Offer> {
  claim day < @orders.size and every offer in result { offer.is_from(@orders[day], @problem) }

  order = @orders[day]
  var offers: List<Offer> = [Offer { gives: none, keeps: order, length: @length(order) }]
  for at, batch in order {
    if @problem.has_pin(batch) { continue }
    var keeps = copy order
    keeps.remove(at)
    offers.push(Offer { gives: batch, length: @length(keeps), keeps })
  }

  offers
}

fn Packing.spare_after(self, day: Size, own: Offer, other: Offer) -> Int {
  added = other.gives.map(batch => @problem.sequencer.best_insertion(own.keeps, batch).minutes)
  @capacity(day) - own.length - (added else 0)
}

fn Packing.accept(edit self, day: Size, own: Offer, other: Offer) {
  claim identical(@problem, old @problem) and day < @orders.size
  claim @orders == (old @orders).with_item_at(day, @orders[day])
  claim every batch: Size {
    @orders[day].count_of(batch) == own.keeps.count_of(batch) + Int(other.gives == batch)
  }

  @orders[day] = own.keeps
  if other.gives is some(batch) { @problem.sequencer.insert(edit @orders[day], batch) }
}

// Makes the first trade between two days that helps, and returns whether there was one.
fn Packing.trade(edit self, first: Size, second: Size) -> Bool {
  require first != second
  claim @moves_no_pin_of(old self)
  claim every batch: Size { times_in(@orders, batch) == times_in(old @orders, batch) }

  before = merit(@spare(first), @spare(second))
  (first_offers, second_offers) = (@offers(first), @offers(second))
  for ours in first_offers {
    for theirs in second_offers {
      after = merit(@spare_after(first, ours, theirs), @spare_after(second, theirs, ours))
      if after <= before { continue }
      @accept(first, ours, theirs)
      @accept(second, theirs, ours)
      return true
    }
  }

  false
}

// Rates two days by their spare minutes. Less overtime counts first, and then less cleaning. Every
// trade has to raise this, so trading comes to an end.
fn merit(first: Int, second: Int) -> (Int, Int) { (min(first, 0) + min(second, 0), first + second) }

// No day may be overbooked.
pub fn Packing.schedule(self) -> Schedule {
  claim result.is_for(@week())
  claim if @is_sequenced() { result.has_shortest_days() }
  claim every request: Request { result.times_frozen(request) == @times_placed(request) }
  claim if @keeps_pins() { result.keeps_pins(@week()) }

  week = @problem.week
  var days = List<Timetable>()
  for day, order in @orders {
    invariant every request: Request {
      days.sum(done => done.order().count_of(request))
        == times_in(@orders[..day], @problem.position(request))
    }

    invariant if @is_sequenced() {
      every done in days { done.slots.size > 10 or done.is_shortest() }
    }

    invariant every at, done in days {
      every request: Request { done.order().count_of(request) == @times_on(at, request) }
    }

    requests = order.map(at => @problem.requests[at])
    proof @problem.counting(order, requests)
    timetable = Timetable(week.open_days[day], week.times, requests)
    days.push(timetable else panic("a day was overbooked"))
    proof @problem.laying_out(order, days[day])
  }

  Schedule(days, week.makers.size)
}
