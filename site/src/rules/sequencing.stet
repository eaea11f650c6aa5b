// Finds the order of one day's batches that needs the least cleaning. This file goes by minutes
// alone, and keeping_hours.stet has the twins of its functions that keep the makers' hours.
import ./dice { Dice }
import ./flavor { Flavor, cleaning_between }
import ./timetable { end_time, time_taken }
import ./week { CleaningTimes, Hours, Request }
import ./availability { Availability }

part keeping_hours
part branching
part proofs/lengths
part proofs/search
part proofs/hours
part proofs/stages

// The exact search doubles in cost with each batch, so a longer day gets an estimate.
pub const most_searched_exactly = 10
const tries_for_an_estimate = 100

// A pin's refusal is rare enough to be worth a slower search.
pub const most_pins_searched_exactly = 16
pub const tries_for_pins = 5_000

// Batches in the order that they're frozen, as positions among the week's requests.
pub type Order = List<Size>

// What it takes to go from one batch to another. `cost` ranks by minutes, and then by how many
// allergens are washed out. So if lemon can go first at no cost, vanilla isn't made to share the
// wash after pistachio.
data Changeover { minutes: Int, cost: Int }

const most_allergens_counted = 20
const cost_of_a_minute = most_allergens_counted * most_pins_searched_exactly

fn changeover(first: Flavor, next: Flavor, times: CleaningTimes) -> Changeover {
  minutes: Int = times.minutes_for(cleaning_between(first, next))
  allergens = min(first.allergens_foreign_to(next).size, most_allergens_counted)
  Changeover { minutes, cost: minutes * cost_of_a_minute + allergens }
}

// The search compares each pair of flavors many times, so their changeovers are worked out once.
pub type Sequencer { freezing: List<Int>, changeovers: List<List<Changeover>>, closing_wash: Int }
  claim @closing_wash >= 0 and every minutes in @freezing { minutes >= 0 }
  claim every row in @changeovers {
    every step in row { step.minutes >= 0 }
  }
  // The allergens of a whole day count for less than a minute.
  claim every row in @changeovers {
    every step in row {
      0 <= step.cost - step.minutes * cost_of_a_minute <= most_allergens_counted
    }
  }

// Its tables are those of these requests and cleaning times.
pub spec fn Sequencer.is_for(self, requests: [Request], times: CleaningTimes) -> Bool {
  opaque

  @closing_wash == times.wash
    and @freezing.size == requests.size
    and every at, request in requests { @freezing.get(at) == request.batch.minutes }
    and every from, first in requests {
      every to, next in requests {
        @step(from, to).minutes
          == times.minutes_for(cleaning_between(first.batch.flavor, next.batch.flavor))
      }
    }
}

pub fn Sequencer.new(requests: [Request], times: CleaningTimes) -> Sequencer {
  claim result.is_for(requests, times)

  flavors = requests.map(request => request.batch.flavor)
  Sequencer {
    freezing: requests.map(request => request.batch.minutes),
    changeovers: flavors.map(first => flavors.map(next => changeover(first, next, times))),
    closing_wash: times.wash,
  }
}

fn Sequencer.cleaning_after(self, batch: Size, next: Size?) -> Int {
  if next is some(following) { @changeovers[batch][following].minutes } else { @closing_wash }
}

pub spec fn Sequencer.takes(self, order: [Size]) -> Int {
  first = order.first() else return 0
  cleaning = if order.size > 1 { @step(first, order[1]).minutes } else { @closing_wash }
  (@freezing.get(first) else 0) + cleaning + @takes(order[1..])
}

pub spec fn Sequencer.knows(self, order: [Size]) -> Bool {
  every batch in order { batch < @freezing.size }
}

pub spec fn Sequencer.is_shortest(self, order: [Size]) -> Bool {
  opaque

  every other: Order {
    if is_permutation(other, order) { @takes(order) <= @takes(other) }
  }
}

// The minutes from the first batch's start to the end of the closing wash.
pub fn Sequencer.length(self, order: [Size]) -> Int {
  claim result == @takes(order) and @knows(order)

  var minutes = 0
  for at, batch in order {
    minutes += @freezing[batch] + @cleaning_after(batch, order.get(at + 1))
  }

  minutes
}

fn Sequencer.cleaning_added(self, order: [Size], at: Size, batch: Size) -> Int {
  after = @cleaning_after(batch, order.get(at))
  if at == 0 { return after }
  previous = order[at - 1]
  @changeovers[previous][batch].minutes + after - @cleaning_after(previous, order.get(at))
}

// A place for one more batch, and how much longer it makes the day.
pub data Insertion { at: Size, minutes: Int }

// Finds where the batch adds the least cleaning, if the others stay in their order.
pub fn Sequencer.best_insertion(self, order: [Size], batch: Size) -> Insertion {
  var best: Size = order.size, least = @cleaning_added(order, order.size, batch)
  for at in reverse 0..order.size {
    added = @cleaning_added(order, at, batch)
    if added < least { (best, least) = (at, added) }
  }

  Insertion { at: best, minutes: @freezing[batch] + least }
}

pub fn Sequencer.insert(self, edit order: Order, batch: Size) {
  claim every other: Size {
    order.count_of(other) == (old order).count_of(other) + Int(other == batch)
  }

  order.insert(@best_insertion(order, batch).at, batch)
}

// The same batches in the shortest order that can be found. It's never longer than `order`.
pub fn Sequencer.shortest(
  self,
  order: [Size],
  most_searched: Size = most_searched_exactly,
  tries: Size = tries_for_an_estimate,
) -> Order {
  claim every batch: Size { result.count_of(batch) == order.count_of(batch) }
  claim result.size == order.size
  claim @knows(result) and @takes(result) <= @takes(order)
  claim if order.size <= most_searched { @is_shortest(result) }

  if order.size > most_searched { return @estimate(order, tries) }
  found = @search(order)
  prove every other: Order {
    if is_permutation(other, order) { @takes(found) <= @takes(other) }
  } by {
    @cheaper_is_no_longer(found, other, order)
  }

  if @length(found) <= @length(order) { found } else { order }
}

fn Sequencer.estimate(self, order: [Size], tries: Size) -> Order {
  claim is_permutation(result, order)
  claim @knows(result) and @takes(result) <= @takes(order)

  var best: Order = order, least = @length(order), dice = Dice()
  for _ in 0..tries {
    other = @stirred(best, edit dice)
    length = @length(other)

    // An order that's only as short is taken too, since it may lead to a shorter one.
    if length <= least { (best, least) = (other, length) }
  }

  best
}

// Cuts the order like a pack of cards, and takes some batches off the end. Each is then put back in
// its best place, starting with any.
fn Sequencer.stirred(self, order: [Size], edit dice: Dice) -> Order {
  claim every batch: Size { result.count_of(batch) == order.count_of(batch) }

  cut = dice.below(order.size)
  var rest: Order = order[cut..] + order[..cut], taken = Order()
  for _ in 0..dice.below(order.size) {
    taken.insert(dice.below(taken.size + 1), rest.remove(rest.size - 1))
  }

  for at, batch in taken {
    invariant every other: Size {
      rest.count_of(other) + taken[at..].count_of(other) == order.count_of(other)
    }

    @insert(edit rest, batch)
  }

  rest
}

// Some of the batches that are being searched, with a bit for each.
type Picked = Int where 0 <= it < (1 << most_pins_searched_exactly)
type Bit = Int where 0 <= it < most_pins_searched_exactly

fn is_in(set: Picked, bit: Bit) -> Bool { (set & (1 << bit)) != 0 }
fn without(set: Picked, bit: Bit) -> Picked { set & ~(1 << bit) }

// This is the Held-Karp algorithm. The bits of `set` pick some of the batches, and the entries at
// `set * count + first` are for the cheapest way to end a day with just those, from `first` on.
data Endings { costs: List<Int>, seconds: List<Size> }

fn Sequencer.best_endings(self, batches: [Size]) -> Endings {
  require batches.size <= most_pins_searched_exactly
  claim @is_filled(batches, result.costs, result.seconds, 1 << batches.size, 0)

  count = batches.size
  step_costs = batches.map(first => batches.map(next => @changeovers[first][next].cost))
  var costs = List.filled((1 << count) * count, 0), seconds = List.filled(costs.size, Size(0))
  for set in 0..(1 << count) {
    for first in 0..count {
      // Every entry before this one is right, and it's worked out from those of a smaller set.
      invariant @is_filled(batches, costs, seconds, set, first)

      if not is_in(set, first) { continue }
      rest = without(set, first)
      var least = 0, best = Size(0), is_first_try = true
      for second in 0..count {
        invariant @cheapest(batches, first, rest, second)
          == if is_first_try { none } else { some(least) }
        invariant if is_first_try {
          least == 0 and every tried in 0..second { not is_in(rest, tried) }
        } else {
          best < count and is_in(rest, best) and least == @by_way_of(batches, first, rest, best)
        }

        if not is_in(rest, second) { continue }
        cost = step_costs[first][second] + costs[rest * count + second]
        proof @reading(batches, costs, seconds, set, first, rest, second)
        if is_first_try or cost < least { (least, best) = (cost, second) }
        is_first_try = false
      }

      proof emptied(rest, count)
      spec (old_costs, old_seconds) = (costs, seconds)
      costs[set * count + first] = least
      seconds[set * count + first] = best
      proof @filling(batches, old_costs, old_seconds, set, first, least, best)
    }
  }

  Endings { costs, seconds }
}

fn Sequencer.search(self, batches: [Size]) -> Order {
  require batches.size <= most_pins_searched_exactly
  claim is_permutation(result, batches)
  claim every other: Order {
    if is_permutation(other, batches) { @cost_of(result) <= @cost_of(other) }
  }

  (count, endings) = (batches.size, @best_endings(batches))
  all = (1 << count) - 1
  starts = List.filled_by(count, first => first)
  start = starts.min_by(first => endings.costs[all * count + first]) else return []
  proof all_are_picked(batches)
  spec least = @onward(batches, start, without(all, start))
  prove every first in 0..count {
    endings.costs.get(all * count + first) == @onward(batches, first, without(all, first))
  }

  prove every first in 0..count { least <= @onward(batches, first, without(all, first)) } by {
    prove starts[first] == first
  }

  prove every other: Order {
    if is_permutation(other, batches) { least <= @cost_of(other) }
  } by {
    @no_order_is_cheaper(batches, least, other)
  }

  var set = all, next = start, order = Order()
  while set != 0 {
    invariant every batch: Size {
      order.count_of(batch) + times_picked(batches, set, batch, count) == batches.count_of(batch)
    }

    invariant if set == 0 {
      @cost_of(order) == least
    } else {
      0 <= next < count
        and is_in(set, next)
        and @cost_of(order + [batches[next]]) + @onward(batches, next, without(set, next)) == least
    }

    order.push(batches[next])
    proof @reading(batches, endings.costs, endings.seconds, all + 1, 0, set, next)
    proof unpicking(batches, set, next, count)
    (set, next) = (without(set, next), endings.seconds[set * count + next])
    prove if set != 0 {
      @cost_of(order + [batches[next]])
        == @cost_of(order) + @step(order[order.size - 1], batches[next]).cost
    } by {
      @appending(order, batches[next])
    }
  }

  order
}
