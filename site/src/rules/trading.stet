// The first way to look for room: moving and swapping batches between days, while that helps.
part of packing

// A day that's full still takes the batch if it can trade its way back within its hours.
fn Packing.fit_by_trading(self, request: Request) -> Packing? {
  claim if result is some(fuller) { fuller.moves_no_pin_of(self) }
  claim if result is some(fuller) and @is_sequenced() { fuller.is_sequenced() }
  claim if result is some(fuller) { fuller.has_just_gained(request, self) }

  // Trading seldom saves enough cleaning to make up for too few spare minutes.
  if @spare_by_day().sum() < request.batch.minutes { return none }
  for day in @days_to_try(request) {
    var attempt = copy self
    attempt.add(day, request)
    attempt.rearrange()
    if attempt.is_overbooked() { continue }
    attempt.resequence_changed_days(self)
    return attempt
  }

  none
}

// Moves and swaps unpinned batches between days, until no one trade would help.
fn Packing.rearrange(edit self) {
  claim @moves_no_pin_of(old self)
  claim every batch: Size { times_in(@orders, batch) == times_in(old @orders, batch) }

  var has_traded = true
  while has_traded {
    has_traded = false
    for first in 0..@orders.size {
      for second in (first + 1)..@orders.size {
        while @trade(first, second) { has_traded = true }
      }
    }
  }
}

// Makes the first trade between two days that helps, and returns whether there was one.
fn Packing.trade(edit self, first: Size, second: Size) -> Bool {
  require first != second
  claim @moves_no_pin_of(old self)
  claim every batch: Size { times_in(@orders, batch) == times_in(old @orders, batch) }

  before = merit(@fit(first), @fit(second))
  (first_offers, second_offers) = (@every_offer(first), @every_offer(second))
  for ours in first_offers {
    for theirs in second_offers {
      if not @can_take(first, theirs) or not @can_take(second, ours) { continue }
      after = merit(@fit_after(first, ours, theirs), @fit_after(second, theirs, ours))
      if after <= before { continue }
      @accept(first, ours, theirs)
      @accept(second, theirs, ours)
      return true
    }
  }

  false
}

// Rates two days. Less overrun counts first, and then less cleaning. Every trade has to raise this,
// so trading comes to an end.
fn merit(first: Fit, second: Fit) -> (Int, Int) {
  (-first.overrun - second.overrun, first.spare + second.spare)
}

// A day's side of a trade: the batch that it gives up, if any, and those that it keeps.
data Offer { gives: Size?, keeps: Order, length: Int }

// No pin is offered, and the day keeps all but what it gives.
spec fn Offer.is_from(self, order: [Size], problem: Problem) -> Bool {
  opaque

  if @gives is some(given) and problem.has_pin(given) { return false }
  every batch: Size {
    @keeps.count_of(batch) + Int(@gives == batch) == order.count_of(batch)
  }
}

// Nothing, and then each unpinned batch in turn. Trading weighs them all.
fn Packing.every_offer(self, day: Size) -> List<Offer> {
  claim day < @orders.size and every offer in result { offer.is_from(@orders[day], @problem) }

  order = @orders[day]
  var offers: List<Offer> = [Offer { gives: none, keeps: order, length: @length(order) }]
  for at, batch in order {
    if @problem.has_pin(batch) { continue }
    var keeps = copy order
    keeps.remove(at)
    offers.push(Offer { gives: batch, length: @length(keeps), keeps })
  }

  offers
}

// Just the batch at this position, or nothing if there's a pin there, or no batch. Shuffling picks
// one at random, and has no time to list the rest.
fn Packing.offer_at(self, day: Size, at: Size) -> Offer {
  claim day < @orders.size and result.is_from(@orders[day], @problem)

  var keeps = copy @orders[day], gives: Size? = none
  if keeps.get(at) is some(batch) and not @problem.has_pin(batch) { gives = keeps.remove(at) }
  Offer { gives, length: @length(keeps), keeps }
}

fn Packing.accept(edit self, day: Size, own: Offer, other: Offer) {
  claim identical(@problem, old @problem) and day < @orders.size
  claim @orders == (old @orders).with_item_at(day, @orders[day])
  claim every batch: Size {
    @orders[day].count_of(batch) == own.keeps.count_of(batch) + Int(other.gives == batch)
  }

  @orders[day] = own.keeps
  if other.gives is some(batch) {
    @problem.sequencer.insert_within(edit @orders[day], batch, @problem.days[day])
  }
}
