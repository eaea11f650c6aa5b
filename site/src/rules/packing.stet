// Decides which day each batch goes on.
import ./dealing { Room, deal, holder_of }
import ./schedule { Schedule }
import ./sequencing { Order, Sequencer, most_pins_searched_exactly, most_searched_exactly }
import ./timetable { Timetable }
import ./week { Request, Week }

type Problem { week: Week, requests: List<Request>, sequencer: Sequencer }
  claim every request in @requests { @week.lists(request) }

// `orders` has an entry for each of the week's open days.
pub type Packing { problem: Frozen<Problem>, orders: List<Order> }
  claim @orders.size == @problem.week.open_days.size

pub spec fn Packing.week(self) -> Week { @problem.week }

pub fn Packing.new(week: Week) -> Packing {
  claim result.week() == week

  requests = week.requests()
  sequencer = Sequencer(requests, week.times)
  Packing {
    problem: Frozen.of(Problem { week, requests, sequencer }),
    orders: week.open_days.map(_ => Order()),
  }
}

fn Packing.length(self, order: [Size]) -> Int { @problem.sequencer.length(order) }
fn Packing.capacity(self, day: Size) -> Int { @problem.week.open_days[day].minutes() }

// This is negative if the day is overbooked.
pub fn Packing.spare(self, day: Size) -> Int { @capacity(day) - @length(@orders[day]) }

fn Packing.spare_by_day(self) -> List<Int> { List.filled_by(@orders.size, day => @spare(day)) }

fn Packing.position_of(self, request: Request) -> Size {
  position = @problem.requests.find_where(other => other.batch.id == request.batch.id)
  position else panic("the request is from another week")
}

fn Packing.is_pinned(self, batch: Size) -> Bool { @problem.requests[batch].batch.pin is not none }

fn Packing.order_with(self, day: Size, request: Request) -> Order {
  var order = copy @orders[day]
  @problem.sequencer.insert(edit order, @position_of(request))
  @problem.sequencer.shortest(order)
}

// How much longer the day would be with this batch, and with any cleaning that it brings.
pub fn Packing.minutes_added(self, day: Size, request: Request) -> Int {
  @length(@order_with(day, request)) - @length(@orders[day])
}

// Days with room come first, then those where the batch adds least, and then the emptiest.
fn Packing.days_to_try(self, request: Request) -> List<Size> {
  var choices = List<(Bool, Int, Int, Size)>()
  for day in 0..@orders.size {
    if @capacity(day) < request.batch.minutes + @problem.week.times.wash { continue }
    (added, spare) = (@minutes_added(day, request), @spare(day))
    choices.push((added > spare, added, -spare, day))
  }

  choices.sorted().map(choice => choice.3)
}

// The packing with one more batch, or none if no room can be found.
pub fn Packing.fit_in(self, request: Request) -> Packing? {
  claim if result is some(fuller) { fuller.week() == @week() }

  @fit_by_trading(request) else @fit_by_dealing(request)
}

// A day that's full still takes the batch if it can trade its way back within its hours.
fn Packing.fit_by_trading(self, request: Request) -> Packing? {
  if @spare_by_day().sum() < request.batch.minutes { return none }
  for day in @days_to_try(request) {
    var attempt = copy self
    attempt.add(day, request)
    attempt.rearrange()
    if attempt.spare_by_day().any(spare => spare < 0) { continue }
    attempt.resequence_changed_days(self)
    return attempt
  }

  none
}

// Trading misses room that takes several moves at once. This tries every arrangement, as long as
// there are few enough batches.
fn Packing.fit_by_dealing(self, request: Request) -> Packing? {
  if @orders.sum(order => order.size) >= most_searched_exactly { return none }
  batches = @orders.flat_map(order => order) + [@position_of(request)]
  if @is_hopeless(batches) { return none }
  rooms = List.filled_by(@orders.size, day => @room_on(day, batches))
  hands = try deal(@problem.sequencer.shortest_lengths(batches), rooms)
  var orders = @orders.map(order => order.filter(batch => @is_pinned(batch)))
  for at, batch in batches {
    if not @is_pinned(batch) { orders[holder_of(at, hands)].push(batch) }
  }

  var dealt = Packing { problem: @problem, orders }
  dealt.resequence_changed_days(self)
  dealt
}

// Whether the batches would be too long even with no cleaning but the closing washes.
fn Packing.is_hopeless(self, batches: [Size]) -> Bool {
  week = @problem.week
  usable = week.open_days.map(hours => max(hours.minutes() - week.times.wash, 0))
  freezing = batches.map(batch => Int(@problem.requests[batch].batch.minutes))
  freezing.sum() > usable.sum() or freezing.any(minutes => usable.all(day => day < minutes))
}

fn Packing.room_on(self, day: Size, batches: [Size]) -> Room {
  var barred = 0
  for at, batch in batches {
    if @is_pinned(batch) and not @orders[day].has(batch) { barred |= 1 << at }
  }

  Room { minutes: @capacity(day), barred }
}

// A trade only slots a batch in, since the exact search is too slow to run for each one.
fn Packing.resequence_changed_days(edit self, before: Packing) {
  for day, order in before.orders {
    if @orders[day] != order { @orders[day] = @problem.sequencer.shortest(@orders[day]) }
  }
}

pub fn Packing.add(edit self, day: Size, request: Request) {
  @orders[day] = @order_with(day, request)
}

pub fn Packing.search_harder(edit self, day: Size) {
  @orders[day] =
    @problem.sequencer.shortest(@orders[day], most_searched: most_pins_searched_exactly)
}

// Moves and swaps unpinned batches between days, until no one trade would help.
fn Packing.rearrange(edit self) {
  var has_traded = true
  while has_traded {
    has_traded = false
    for first in 0..@orders.size {
      for second in (first + 1)..@orders.size {
        while @trade(first, second) { has_traded = true }
      }
    }
  }
}

// A day's side of a trade: the batch that it gives up, if any, and those that it keeps.
data Offer { gives: Size?, keeps: Order, length: Int }

fn Packing.offers(self, day: Size) -> List<Offer> {
  order = @orders[day]
  var offers: List<Offer> = [Offer { gives: none, keeps: order, length: @length(order) }]
  for batch in order {
    if @is_pinned(batch) { continue }
    keeps = order.filter(other => other != batch)
    offers.push(Offer { gives: batch, length: @length(keeps), keeps })
  }

  offers
}

fn Packing.spare_after(self, day: Size, own: Offer, other: Offer) -> Int {
  added = other.gives.map(batch => @problem.sequencer.best_insertion(own.keeps, batch).minutes)
  @capacity(day) - own.length - (added else 0)
}

fn Packing.accept(edit self, day: Size, own: Offer, other: Offer) {
  @orders[day] = own.keeps
  if other.gives is some(batch) { @problem.sequencer.insert(edit @orders[day], batch) }
}

// Makes the first trade between two days that helps, and returns whether there was one.
fn Packing.trade(edit self, first: Size, second: Size) -> Bool {
  before = merit(@spare(first), @spare(second))
  (first_offers, second_offers) = (@offers(first), @offers(second))
  for ours in first_offers {
    for theirs in second_offers {
      after = merit(@spare_after(first, ours, theirs), @spare_after(second, theirs, ours))
      if after <= before { continue }
      @accept(first, ours, theirs)
      @accept(second, theirs, ours)
      return true
    }
  }

  false
}

// Rates two days by their spare minutes. Less overtime counts first, and then less cleaning. Every
// trade has to raise this, so trading comes to an end.
fn merit(first: Int, second: Int) -> (Int, Int) { (min(first, 0) + min(second, 0), first + second) }

// No day may be overbooked.
pub fn Packing.schedule(self) -> Schedule {
  claim result.is_for(@week())

  week = @problem.week
  var days = List<Timetable>()
  for day, order in @orders {
    timetable = Timetable(week.open_days[day], week.times, order.map(at => @problem.requests[at]))
    days.push(timetable else panic("a day was overbooked"))
  }

  Schedule(days, week.makers.size)
}
