// Orders a day's batches around their makers' hours. Each function whose name ends in `_within` has
// a plain twin in sequencing.stet, which counts only minutes. The plain one is kept because it
// needn't follow the clock, so it's much quicker on a day that nobody's hours cut into. It also
// gives the minutes that a note or a refusal names. `best_order` chooses between the two kinds.
part of sequencing

// An open day, with the availability of each request's maker.
pub type Opening { hours: Hours, availability: List<Availability>, pub readonly has_limits: Bool }
  claim @has_limits == any available in @availability { available.cuts_into(@hours) }
  claim every available in @availability {
    @hours.opens <= available.from and available.until <= @hours.closes
  }

pub spec fn Opening.is_for(self, requests: [Request], hours: Hours) -> Bool {
  @hours == hours
    and @availability.size == requests.size
    and every at, request in requests { @availability[at] == Availability(request.limits, hours) }
}

pub fn Opening.new(requests: [Request], hours: Hours) -> Opening {
  claim result.is_for(requests, hours)

  availability = requests.map(request => Availability(request.limits, hours))
  Opening { hours, has_limits: availability.any(it => it.cuts_into(hours)), availability }
}

// The same day, if these batches could run at any time.
pub fn Opening.freeing(self, batches: [Size]) -> Opening {
  var availability = copy @availability
  for batch in batches { availability[batch] = Availability([], @hours) }
  Opening { hours: @hours, has_limits: availability.any(it => it.cuts_into(@hours)), availability }
}

spec fn Opening.available(self, batch: Size) -> Availability {
  @availability.get(batch) else Availability { from: @hours.opens, until: @hours.closes }
}

pub spec fn Opening.cuts_any(self, order: [Size]) -> Bool {
  any batch in order { @available(batch).cuts_into(@hours) }
}

// Whether any of these batches can't have the whole day.
pub fn Opening.has_limits_on(self, order: [Size]) -> Bool {
  claim result == @cuts_any(order)

  @has_limits and order.any(batch => @availability[batch].cuts_into(@hours))
}

// Whether its maker's hours keep the batch off this day, whatever else is on it.
pub fn Sequencer.is_shut_out(self, batch: Size, day: Opening) -> Bool {
  if not day.has_limits { return false }
  available = day.availability[batch]
  available.cuts_into(day.hours) and not available.holds(@freezing[batch], @closing_wash, day.hours)
}

// This is `end_time`, for positions.
pub spec fn Sequencer.ends(self, order: [Size], ready: Int, day: Opening) -> Int? {
  first = order.first() else return if ready <= day.hours.closes { some(ready) } else { none }
  frozen = max(ready, day.available(first).from) + (@freezing.get(first) else 0)
  if frozen > day.available(first).until { return none }
  cleaning = if order.size > 1 { @step(first, order[1]).minutes } else { @closing_wash }
  @ends(order[1..], frozen + cleaning, day)
}

pub spec fn Sequencer.keeps_hours(self, order: [Size], day: Opening) -> Bool {
  @ends(order, day.hours.opens, day) is not none
}

// If `other` keeps everyone's hours, so does `order`, with less cleaning, or as much and no later
// end.
pub spec fn Sequencer.is_as_good(self, order: [Size], other: [Size], day: Opening) -> Bool {
  other_end = @ends(other, day.hours.opens, day) else return true
  end = @ends(order, day.hours.opens, day) else return false
  @takes(order) < @takes(other) or (@takes(order) == @takes(other) and end <= other_end)
}

pub spec fn Sequencer.is_best_order(self, order: [Size], day: Opening) -> Bool {
  opaque

  every other: Order {
    if is_permutation(other, order) { @is_as_good(order, other, day) }
  }
}

// `overrun` is how many minutes an order runs past its makers' hours and the freezer's. The clock
// is put back after each batch that's late, so that no minute is counted twice.
pub data Run { overrun: Int, end: Int }

pub fn Sequencer.run(self, order: [Size], day: Opening) -> Run {
  claim result.overrun >= 0 and (result.overrun == 0) == @keeps_hours(order, day)

  var clock: Int = day.hours.opens, overrun = 0
  for at, batch in order {
    invariant @ends(order, day.hours.opens, day)
      == if overrun == 0 { @ends(order[at..], clock, day) } else { none }

    available = day.availability[batch]
    frozen = max(clock, available.from) + @freezing[batch]
    overrun += max(frozen - available.until, 0)
    clock = min(frozen, available.until) + @cleaning_after(batch, order.get(at + 1))
  }

  Run { overrun: overrun + max(clock - day.hours.closes, 0), end: clock }
}

// A place for one more batch, how much longer it makes the day's work, and the day's overrun then.
pub data InsertionWithin { at: Size, minutes: Int, overrun: Int }

// The batches from some place on. They overrun by this much, and by more if they begin after
// `latest`. `cleaning` is what comes before them.
data Remainder { latest: Int, overrun: Int, cleaning: Int }

// Finds where the batch leaves the least overrun, and then adds the least cleaning.
pub fn Sequencer.best_insertion_within(
  self,
  order: [Size],
  batch: Size,
  day: Opening,
) -> InsertionWithin {
  var rest = Remainder {
    latest: day.hours.closes,
    overrun: 0,
    cleaning: if order.is_empty() { 0 } else { @closing_wash },
  }

  var remainders = List<Remainder>()
  for at in reverse 0..order.size {
    remainders.push(rest)
    next = order[at]
    available = day.availability[next]
    start = min(available.until, rest.latest - rest.cleaning) - @freezing[next]
    rest = Remainder {
      latest: max(start, available.from),
      overrun: rest.overrun + max(available.from - start, 0),
      cleaning: if at == 0 { 0 } else { @changeovers[order[at - 1]][next].minutes },
    }
  }

  (own, freezing, onward) = (day.availability[batch], @freezing[batch], @changeovers[batch])
  var clock: Int = day.hours.opens, so_far = 0, before = 0
  var best = Size(0), least_overrun = 0, least_added = 0
  for at in 0..=order.size {
    after = if at < order.size { onward[order[at]].minutes } else { @closing_wash }
    late = max(clock + before, own.from) + freezing - min(own.until, rest.latest - after)
    (overrun, added) = (so_far + max(late, 0) + rest.overrun, before + after - rest.cleaning)
    if at == 0 or overrun < least_overrun or (overrun == least_overrun and added <= least_added) {
      (best, least_overrun, least_added) = (at, overrun, added)
    }

    if at == order.size { break }
    next = order[at]
    available = day.availability[next]
    frozen = max(clock + rest.cleaning, available.from) + @freezing[next]
    so_far += max(frozen - available.until, 0)
    clock = min(frozen, available.until)
    before = @changeovers[next][batch].minutes
    rest = remainders[order.size - 1 - at]
  }

  InsertionWithin { at: best, minutes: freezing + least_added, overrun: least_overrun }
}

// Puts the batch in its best place. It takes the quick way if the day has no limits.
pub fn Sequencer.insert_within(self, edit order: Order, batch: Size, day: Opening) {
  claim every other: Size {
    order.count_of(other) == (old order).count_of(other) + Int(other == batch)
  }

  if not day.has_limits { return @insert(edit order, batch) }
  order.insert(@best_insertion_within(order, batch, day).at, batch)
}

// The same batches in the best order that can be found. If `order` keeps everyone's hours, so does
// that. `most_searched` only counts if nobody's hours cut into the day.
pub fn Sequencer.best_order(
  self,
  order: [Size],
  day: Opening,
  most_searched: Size = most_searched_exactly,
  tries: Size = tries_for_an_estimate,
) -> Order {
  require most_searched >= most_searched_exactly
  claim every batch: Size { result.count_of(batch) == order.count_of(batch) }
  claim result.size == order.size and @knows(result)
  claim if order.size <= most_searched_exactly { @is_best_order(result, day) }
  claim if order.size <= most_searched and not day.cuts_any(order) { @is_shortest(result) }

  if not day.has_limits_on(order) {
    shortest = @shortest(order, most_searched: most_searched, tries: tries)
    prove if order.size <= most_searched { @is_best_order(shortest, day) } by {
      @shortest_is_best(shortest, day)
    }

    return shortest
  }

  if order.size > most_searched_exactly { return @estimate_within(order, day, tries) }
  @search_within(order, day) else order
}

fn Sequencer.rating(self, order: [Size], day: Opening) -> (Int, Int, Int) {
  claim @knows(order)

  run = @run(order, day)
  (run.overrun, @length(order), run.end)
}

// The hours may not be in the way of the shortest order, so this starts from that if it's better.
// If even that is too long for the day, there's no use in going on.
fn Sequencer.estimate_within(self, order: [Size], day: Opening, tries: Size) -> Order {
  claim is_permutation(result, order) and @knows(result)

  shortest = @estimate(order, tries)
  var best: Order = if @rating(shortest, day) <= @rating(order, day) { shortest } else { order }
  if @length(shortest) > day.hours.minutes() { return best }
  var least = @rating(best, day), dice = Dice()
  for _ in 0..tries {
    other = @stirred_within(best, day, edit dice)
    rating = @rating(other, day)
    if rating <= least { (best, least) = (other, rating) }
  }

  best
}

// Cutting the order would move every batch away from its hours, so this takes some out from
// anywhere.
fn Sequencer.stirred_within(self, order: [Size], day: Opening, edit dice: Dice) -> Order {
  claim every batch: Size { result.count_of(batch) == order.count_of(batch) }

  var rest: Order = order, taken = Order()
  for _ in 0..=dice.below(order.size) { taken.push(rest.remove(dice.below(rest.size))) }
  for at, batch in taken {
    invariant every other: Size {
      rest.count_of(other) + taken[at..].count_of(other) == order.count_of(other)
    }

    @insert_within(edit rest, batch, day)
  }

  rest
}

// Each set of these batches that some order can fit into the day, with a bit for each batch.
pub fn Sequencer.sets_that_fit(self, batches: [Size], day: Opening) -> List<Int> {
  (count, deadline) = (batches.size, day.hours.closes - @closing_wash)

  // The entry at `set * count + last` is the soonest that the set can be frozen, ending with
  // `last`.
  var soonest = List.filled((1 << count) * count, deadline + 1), sets: List<Int> = [0]
  for set in 1..(1 << count) {
    for last, batch in batches {
      if not is_in(set, last) { continue }
      (rest, available) = (without(set, last), day.availability[batch])
      var ready: Int = if rest == 0 { day.hours.opens } else { deadline }
      for previous, other in batches {
        frozen = soonest[rest * count + previous]
        if frozen < ready {
          ready = min(ready, frozen + @changeovers[other][batch].minutes)
        }
      }

      end = max(ready, available.from) + @freezing[batch]
      if end > min(available.until, deadline) { continue }
      soonest[set * count + last] = end
      if sets.last() != set { sets.push(set) }
    }
  }

  sets
}
