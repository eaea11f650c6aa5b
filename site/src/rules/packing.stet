// Decides which day each batch goes on.
import ./dealing { Hand, deal, holder_of }
import ./dice { Dice }
import ./flavor { fewest_washes }
import ./schedule { Schedule }
import ./sequencing {
  Opening, Order, Sequencer, most_pins_searched_exactly, most_searched_exactly, tries_for_pins,
}
import ./timetable { Timetable, end_time, time_taken }
import ./week { Request, Week }
import ./availability { Availability, can_ever_run, can_run_alone }

part shuffling
part blaming
part proofs/positions

const most_fresh_searches = 20

// The search isn't told of a batch that can never run, since even its maker's limits would change
// how the others are searched for. If it's pinned, it's needed to say why that's refused.
fn is_in_play(request: Request, week: Week) -> Bool {
  request.batch.pin is not none or can_ever_run(request, week)
}

type Problem { week: Week, requests: List<Request>, sequencer: Sequencer, days: List<Opening> }
  claim every request in @requests { @week.lists(request) }
  claim every request: Request {
    @requests.count_of(request) == Int(@week.lists(request) and is_in_play(request, @week))
  }
  claim @sequencer.is_for(@requests, @week.times)
  claim @days.size == @week.open_days.size
  claim every at, day in @days { day.is_for(@requests, @week.open_days[at]) }

// `orders` has an entry for each of the week's open days.
pub type Packing { problem: Frozen<Problem>, orders: List<Order> }
  claim @orders.size == @problem.week.open_days.size

pub spec fn Packing.week(self) -> Week { @problem.week }

pub spec fn Packing.times_on(self, day: Int, request: Request) -> Int {
  if 0 <= day < @orders.size { @orders[day].count_of(@problem.position(request)) } else { 0 }
}

spec fn times_in(orders: [Order], batch: Size) -> Int { orders.sum(order => order.count_of(batch)) }

pub spec fn Packing.times_placed(self, request: Request) -> Int {
  times_in(@orders, @problem.position(request))
}

// It has all that it had before, and this one batch more.
spec fn Packing.has_just_gained(self, request: Request, before: Packing) -> Bool {
  gained = before.problem.position(request)
  gained < before.problem.requests.size and every batch: Size {
    times_in(@orders, batch) == times_in(before.orders, batch) + Int(batch == gained)
  }
}

pub spec fn Packing.keeps_pins(self) -> Bool {
  opaque

  every request: Request {
    if @week().lists(request) and request.batch.pin is not none {
      @week().pinned_day(request) is some(day) and @times_on(day, request) > 0
    }
  }
}

// Each day that's short enough to search is in its best order.
pub spec fn Packing.is_sequenced(self) -> Bool {
  every day, order in @orders {
    order.size > most_searched_exactly
      or @problem.sequencer.is_best_order(order, @problem.days[day])
  }
}

pub spec fn Packing.keeps_hours(self, day: Size) -> Bool {
  day < @orders.size and @problem.sequencer.keeps_hours(@orders[day], @problem.days[day])
}

// The day is in its shortest order, unless someone's hours cut in or it's too long even for pins.
pub spec fn Packing.is_searched_hard(self, day: Size) -> Bool {
  day < @orders.size
    and (@orders[day].size > most_pins_searched_exactly
      or @problem.days[day].cuts_any(@orders[day])
      or @problem.sequencer.is_shortest(@orders[day]))
}

spec fn Packing.moves_no_pin_of(self, before: Packing) -> Bool {
  identical(@problem, before.problem) and every day in 0..@orders.size {
    every batch, request in @problem.requests {
      if request.batch.pin is not none and before.orders[day].count_of(batch) > 0 {
        @orders[day].count_of(batch) > 0
      }
    }
  }
}

pub fn Packing.new(week: Week) -> Packing {
  claim result.week() == week and result.is_sequenced()
  claim every request: Request { result.times_placed(request) == 0 }
  claim every day: Size {
    every request: Request { result.times_on(day, request) == 0 }
  }

  requests = week.requests().filter(request => is_in_play(request, week))
  sequencer = Sequencer(requests, week.times)
  days = week.open_days.map(hours => Opening(requests, hours))
  Packing {
    problem: Frozen.of(Problem { week, requests, sequencer, days }),
    orders: week.open_days.map(_ => Order()),
  }
}

fn Packing.length(self, order: [Size]) -> Int { @problem.sequencer.length(order) }
fn Packing.capacity(self, day: Size) -> Int { @problem.week.open_days[day].minutes() }

// This counts waits as spare, and is negative if there's more work than the day is long.
pub fn Packing.spare(self, day: Size) -> Int { @capacity(day) - @length(@orders[day]) }

fn Packing.spare_by_day(self) -> List<Int> { List.filled_by(@orders.size, day => @spare(day)) }

// How a day stands. It's overbooked if it runs past anyone's hours, even with minutes to spare.
data Fit { spare: Int, overrun: Int }

fn Packing.fit_of(self, order: [Size], day: Size) -> Fit {
  (spare, opening) = (@capacity(day) - @length(order), @problem.days[day])
  if not opening.has_limits { return Fit { spare, overrun: max(-spare, 0) } }
  Fit { spare, overrun: @problem.sequencer.run(order, opening).overrun }
}

fn Packing.fit(self, day: Size) -> Fit { @fit_of(@orders[day], day) }

pub fn Packing.overruns(self, day: Size) -> Bool {
  claim day < @orders.size and result == not @keeps_hours(day)

  fit = @fit(day)
  prove if not @problem.days[day].has_limits { (fit.overrun > 0) == not @keeps_hours(day) } by {
    @problem.sequencer.running_freely(
      @orders[day],
      @week().open_days[day].opens,
      @problem.days[day],
    )
  }

  fit.overrun > 0
}

fn Packing.is_overbooked(self) -> Bool {
  for day in 0..@orders.size {
    if @overruns(day) { return true }
  }

  false
}

fn Packing.position_of(self, request: Request) -> Size {
  claim result == @problem.position(request) and result < @problem.requests.size

  @problem.requests.find(request) else panic("the request isn't in play")
}

fn Problem.has_pin(self, batch: Size) -> Bool { @requests.get(batch)?.batch.pin is not none }

fn Packing.order_with(self, day: Size, request: Request) -> Order {
  claim day < @orders.size and @problem.position(request) < @problem.requests.size
  claim every batch: Size {
    result.count_of(batch)
      == @orders[day].count_of(batch) + Int(batch == @problem.position(request))
  }

  var order = copy @orders[day]
  @problem.sequencer.insert_within(edit order, @position_of(request), @problem.days[day])
  @problem.sequencer.best_order(order, @problem.days[day])
}

// How much longer the day would be with this batch, and with any cleaning that it brings, if the
// makers could come at any time.
pub fn Packing.minutes_added(self, day: Size, request: Request) -> Int {
  var order = @order_with(day, request)
  if @problem.days[day].has_limits_on(order) { order = @problem.sequencer.shortest(order) }
  @length(order) - @length(@orders[day])
}

// Days with room come first, then those where the batch adds least, and then the emptiest.
fn Packing.days_to_try(self, request: Request) -> List<Size> {
  var choices = List<(Bool, Int, Int, Size)>()
  for day, hours in @problem.week.open_days {
    if not can_run_alone(request, hours, @problem.week) { continue }
    (after, spare) = (@fit_of(@order_with(day, request), day), @spare(day))
    choices.push((after.overrun > 0, spare - after.spare, -spare, day))
  }

  choices.sorted().map(choice => choice.3)
}

pub fn Packing.is_open_to(self, request: Request) -> Bool { is_in_play(request, @problem.week) }

// The packing with one more batch that it's open to, or none if no room can be found. With no
// `shuffles` to spend, it only tries trading.
pub fn Packing.fit_in(self, request: Request, shuffles: Size = most_shuffles) -> Packing? {
  require request.batch.pin is none
  claim if result is some(fuller) { fuller.week() == @week() }
  claim if result is some(fuller) and @keeps_pins() { fuller.keeps_pins() }
  claim if result is some(fuller) and @is_sequenced() { fuller.is_sequenced() }
  claim if result is some(fuller) {
    every other: Request {
      fuller.times_placed(other) == @times_placed(other) + Int(other == request)
    }
  }

  if @is_hopeless(request) { return none }
  if @fit_by_trading(request) is some(fuller) { return fuller }
  if shuffles == 0 { return none }
  are_few = @orders.sum(order => order.size) < most_searched_exactly
  if are_few { return @fit_by_dealing(request) }

  // Around the makers' hours a shuffle takes twice as long, and longer if the days are few and
  // full.
  eighths = if @has_limits() { min(@orders.size, 4) } else { 8 }
  @fit_by_shuffling(request, shuffles * eighths / 8)
}

// Whether the hours of anyone who has a batch cut into an open day.
fn Packing.has_limits(self) -> Bool { @problem.days.any(day => day.has_limits) }

// A day that's full still takes the batch if it can trade its way back within its hours.
fn Packing.fit_by_trading(self, request: Request) -> Packing? {
  claim if result is some(fuller) { fuller.moves_no_pin_of(self) }
  claim if result is some(fuller) and @is_sequenced() { fuller.is_sequenced() }
  claim if result is some(fuller) { fuller.has_just_gained(request, self) }

  // Trading seldom saves enough cleaning to make up for too few spare minutes.
  if @spare_by_day().sum() < request.batch.minutes { return none }
  for day in @days_to_try(request) {
    var attempt = copy self
    attempt.add(day, request)
    attempt.rearrange()
    if attempt.is_overbooked() { continue }
    attempt.resequence_changed_days(self)
    return attempt
  }

  none
}

// Trading misses room that takes several moves at once. This tries every arrangement, so it's only
// for a few batches.
fn Packing.fit_by_dealing(self, request: Request) -> Packing? {
  require request.batch.pin is none
  claim if result is some(fuller) { fuller.moves_no_pin_of(self) }
  claim if result is some(fuller) and @is_sequenced() { fuller.is_sequenced() }
  claim if result is some(fuller) { fuller.has_just_gained(request, self) }

  batches = @orders.flat_map(order => order) + [@position_of(request)]
  prove every other: Size {
    batches.count_of(other) == times_in(@orders, other) + Int(other == @problem.position(request))
  } by {
    joining(@orders, other)
  }

  hands = try deal(batches.size, List.filled_by(@orders.size, day => @hands_for(day, batches)))
  var orders = @pins_by_day()
  for at, batch in batches {
    invariant every other: Size {
      times_in(orders, other)
        == if @problem.has_pin(other) {
          times_in(@orders, other)
        } else {
          batches[..at].count_of(other)
        }
    }

    if not @problem.has_pin(batch) { orders[holder_of(at, hands)].push(batch) }
  }

  var dealt = Packing { problem: @problem, orders }
  dealt.resequence_changed_days(self)
  dealt
}

fn Packing.pins_by_day(self) -> List<Order> {
  claim result.size == @orders.size
  claim every day, pins in result {
    every batch: Size {
      pins.count_of(batch) == if @problem.has_pin(batch) { @orders[day].count_of(batch) } else { 0 }
    }
  }

  claim every batch: Size {
    times_in(result, batch) == if @problem.has_pin(batch) { times_in(@orders, batch) } else { 0 }
  }

  var pins = List<Order>()
  for order in @orders { pins.push(order.filter(batch => @problem.has_pin(batch))) }

  pins
}

// Whether the week would be too long with this batch, even with the fewest washes and no rinses.
fn Packing.is_hopeless(self, request: Request) -> Bool {
  week = @problem.week
  usable = week.open_days.map(hours => max(hours.minutes() - week.times.wash, 0))
  batches =
    @orders.flat_map(order => order).map(at => @problem.requests[at].batch) + [request.batch]
  washes_between = max(fewest_washes(batches.map(batch => batch.flavor)) - usable.size, 0)
  batches.sum(batch => batch.minutes) + washes_between * week.times.wash > usable.sum()
}

// The sets of these batches that fit the day, and have none that's pinned to another.
fn Packing.hands_for(self, day: Size, batches: [Size]) -> List<Hand> {
  var barred = 0
  for at, batch in batches {
    if @problem.has_pin(batch) and not @orders[day].has(batch) { barred |= 1 << at }
  }

  @problem.sequencer.sets_that_fit(batches, @problem.days[day]).filter(hand => (hand & barred) == 0)
}

// A trade only slots a batch in, since the exact search is too slow to run for each one.
fn Packing.resequence_changed_days(edit self, before: Packing) {
  claim if before.is_sequenced() and identical(before.problem, @problem) { @is_sequenced() }
  claim identical(@problem, old @problem)
  claim every batch: Size { times_in(@orders, batch) == times_in(old @orders, batch) }
  claim every day, order in @orders {
    every batch: Size { order.count_of(batch) == (old @orders)[day].count_of(batch) }
  }

  for day, order in before.orders {
    if @orders[day] != order {
      @orders[day] = @problem.sequencer.best_order(@orders[day], @problem.days[day])
    }
  }
}

pub fn Packing.add(edit self, day: Size, request: Request) {
  claim @week() == old @week()
  claim if old @is_sequenced() { @is_sequenced() }
  claim @has_just_gained(request, old self)
  claim every other: Request {
    @times_placed(other) == (old self).times_placed(other) + Int(other == request)
  }

  claim every other_day: Size {
    every other: Request {
      @times_on(other_day, other)
        == (old self).times_on(other_day, other) + Int(other_day == day and other == request)
    }
  }

  @orders[day] = @order_with(day, request)
}

pub fn Packing.search_harder(edit self, day: Size) {
  claim @is_searched_hard(day)
  claim @week() == old @week()
  claim if old @is_sequenced() { @is_sequenced() }
  claim every request: Request { @times_placed(request) == (old self).times_placed(request) }
  claim every any_day: Size {
    every request: Request {
      @times_on(any_day, request) == (old self).times_on(any_day, request)
    }
  }

  @orders[day] = @problem.sequencer.best_order(
    @orders[day],
    @problem.days[day],
    most_searched: most_pins_searched_exactly,
    tries: tries_for_pins,
  )
}

// An estimate can get stuck short of an order that fits, so this starts it from other places. It
// changes nothing unless it finds one.
pub fn Packing.search_again(edit self, day: Size) {
  claim @keeps_hours(day) or identical(self, old self)
  claim @week() == old @week()
  claim if old @is_sequenced() { @is_sequenced() }
  claim every request: Request { @times_placed(request) == (old self).times_placed(request) }
  claim every any_day: Size {
    every request: Request {
      @times_on(any_day, request) == (old self).times_on(any_day, request)
    }
  }

  order = copy @orders[day]
  for cut in 0..min(order.size, most_fresh_searches) {
    var attempt = copy self
    attempt.orders[day] = order[cut..] + order[..cut]
    attempt.search_harder(day)
    if attempt.overruns(day) { continue }
    self = attempt
    return
  }
}

// Moves and swaps unpinned batches between days, until no one trade would help.
fn Packing.rearrange(edit self) {
  claim @moves_no_pin_of(old self)
  claim every batch: Size { times_in(@orders, batch) == times_in(old @orders, batch) }

  var has_traded = true
  while has_traded {
    has_traded = false
    for first in 0..@orders.size {
      for second in (first + 1)..@orders.size {
        while @trade(first, second) { has_traded = true }
      }
    }
  }
}

// A day's side of a trade: the batch that it gives up, if any, and those that it keeps.
data Offer { gives: Size?, keeps: Order, length: Int }

// No pin is offered, and the day keeps all but what it gives.
spec fn Offer.is_from(self, order: [Size], problem: Problem) -> Bool {
  opaque

  if @gives is some(given) and problem.has_pin(given) { return false }
  every batch: Size {
    @keeps.count_of(batch) + Int(@gives == batch) == order.count_of(batch)
  }
}

fn Packing.offers(self, day: Size) -> List<Offer> {
  claim day < @orders.size and every offer in result { offer.is_from(@orders[day], @problem) }

  order = @orders[day]
  var offers: List<Offer> = [Offer { gives: none, keeps: order, length: @length(order) }]
  for at, batch in order {
    if @problem.has_pin(batch) { continue }
    var keeps = copy order
    keeps.remove(at)
    offers.push(Offer { gives: batch, length: @length(keeps), keeps })
  }

  offers
}

// No day is given a batch that its maker's hours keep off it.
fn Packing.can_take(self, day: Size, other: Offer) -> Bool {
  other.gives is not some(batch) or not @problem.sequencer.is_shut_out(batch, @problem.days[day])
}

fn Packing.fit_after(self, day: Size, own: Offer, other: Offer) -> Fit {
  batch = other.gives else return @fit_of(own.keeps, day)
  (spare, opening) = (@capacity(day) - own.length, @problem.days[day])
  if opening.has_limits {
    insertion = @problem.sequencer.best_insertion_within(own.keeps, batch, opening)
    return Fit { spare: spare - insertion.minutes, overrun: insertion.overrun }
  }

  added = @problem.sequencer.best_insertion(own.keeps, batch).minutes
  Fit { spare: spare - added, overrun: max(added - spare, 0) }
}

fn Packing.accept(edit self, day: Size, own: Offer, other: Offer) {
  claim identical(@problem, old @problem) and day < @orders.size
  claim @orders == (old @orders).with_item_at(day, @orders[day])
  claim every batch: Size {
    @orders[day].count_of(batch) == own.keeps.count_of(batch) + Int(other.gives == batch)
  }

  @orders[day] = own.keeps
  if other.gives is some(batch) {
    @problem.sequencer.insert_within(edit @orders[day], batch, @problem.days[day])
  }
}

// Makes the first trade between two days that helps, and returns whether there was one.
fn Packing.trade(edit self, first: Size, second: Size) -> Bool {
  require first != second
  claim @moves_no_pin_of(old self)
  claim every batch: Size { times_in(@orders, batch) == times_in(old @orders, batch) }

  before = merit(@fit(first), @fit(second))
  (first_offers, second_offers) = (@offers(first), @offers(second))
  for ours in first_offers {
    for theirs in second_offers {
      if not @can_take(first, theirs) or not @can_take(second, ours) { continue }
      after = merit(@fit_after(first, ours, theirs), @fit_after(second, theirs, ours))
      if after <= before { continue }
      @accept(first, ours, theirs)
      @accept(second, theirs, ours)
      return true
    }
  }

  false
}

// Rates two days. Less overrun counts first, and then less cleaning. Every trade has to raise this,
// so trading comes to an end.
fn merit(first: Fit, second: Fit) -> (Int, Int) {
  (-first.overrun - second.overrun, first.spare + second.spare)
}

// No day may be overbooked.
pub fn Packing.schedule(self) -> Schedule {
  claim result.is_for(@week())
  claim if @is_sequenced() { result.has_best_orders() }
  claim every request: Request { result.times_frozen(request) == @times_placed(request) }
  claim if @keeps_pins() { result.keeps_pins(@week()) }

  week = @problem.week
  var days = List<Timetable>()
  for day, order in @orders {
    invariant every request: Request {
      days.sum(done => done.order().count_of(request))
        == times_in(@orders[..day], @problem.position(request))
    }

    invariant if @is_sequenced() {
      every done in days { done.slots.size > 10 or done.is_in_best_order() }
    }

    invariant every at, done in days {
      every request: Request { done.order().count_of(request) == @times_on(at, request) }
    }

    requests = order.map(at => @problem.requests[at])
    proof @problem.counting(order, requests)
    timetable = Timetable(week.open_days[day], week.times, requests)
    days.push(timetable else panic("a day was overbooked"))
    proof @problem.laying_out(order, day, days[day])
  }

  Schedule(days, week.makers.size)
}
