// Why the Held-Karp search finds the cheapest order of its batches.
part of sequencing

spec fn Sequencer.step(self, first: Size, next: Size) -> Changeover {
  @changeovers.get(first)?.get(next) else Changeover { minutes: 0, cost: 0 }
}

spec fn Sequencer.cost_of(self, order: [Size]) -> Int {
  if order.size < 2 { 0 } else { @step(order[0], order[1]).cost + @cost_of(order[1..]) }
}

proof fn Sequencer.appending(self, order: [Size], batch: Size) {
  require order.size > 0
  claim @cost_of(order + [batch]) == @cost_of(order) + @step(order[order.size - 1], batch).cost

  if order.size > 1 { @appending(order[1..], batch) }
}

proof fn removing(set: Picked, bit: Bit) {
  require is_in(set, bit)
  claim without(set, bit) < set
  claim every other in 0..16 {
    is_in(without(set, bit), other) == (is_in(set, other) and other != bit)
  }
}

proof fn emptied(set: Picked, count: Int) {
  require 0 <= count <= 16 and set < (1 << count)
  claim set == 0 or any bit in 0..count { is_in(set, bit) }

  if count > 0 and not is_in(set, count - 1) { emptied(set, count - 1) }
}

// How many of the first `count` bits of the set stand for this batch.
spec fn times_picked(batches: [Size], set: Picked, batch: Size, count: Int) -> Int {
  require 0 <= count <= batches.size <= most_pins_searched_exactly
  claim result >= 0
  claim (result > 0) == any bit in 0..count { is_in(set, bit) and batches[bit] == batch }

  if count == 0 { return 0 }
  times_picked(batches, set, batch, count - 1)
    + Int(is_in(set, count - 1) and batches[count - 1] == batch)
}

proof fn unpicking(batches: [Size], set: Picked, bit: Bit, count: Int) {
  require 0 <= count <= batches.size <= most_pins_searched_exactly and is_in(set, bit)
  claim every batch: Size {
    times_picked(batches, without(set, bit), batch, count)
      == times_picked(batches, set, batch, count) - Int(bit < count and batches[bit] == batch)
  }

  removing(set, bit)
  if count > 0 { unpicking(batches, set, bit, count - 1) }
}

proof fn all_are_picked(batches: [Size]) {
  require batches.size <= most_pins_searched_exactly

  spec all = (1 << batches.size) - 1
  claim every bit in 0..batches.size { is_in(all, bit) }
  claim every batch: Size {
    times_picked(batches, all, batch, batches.size) == batches.count_of(batch)
  }

  first_are_picked(batches, all, batches.size)
}

proof fn first_are_picked(batches: [Size], set: Picked, count: Int) {
  require 0 <= count <= batches.size <= most_pins_searched_exactly
  require every bit in 0..count { is_in(set, bit) }
  claim every batch: Size {
    times_picked(batches, set, batch, count) == batches[..count].count_of(batch)
  }

  if count > 0 { first_are_picked(batches, set, count - 1) }
}

// The least that it costs to go on from `first` through all of `rest`, if the second is below
// `tried`.
spec fn Sequencer.cheapest(self, batches: [Size], first: Bit, rest: Picked, tried: Int) -> Int? {
  require first < batches.size and 0 <= tried <= batches.size <= most_pins_searched_exactly
  decreases rest * 17 + tried
  claim (result is none) == every bit in 0..tried { not is_in(rest, bit) }

  if tried == 0 { return none }
  second = tried - 1
  so_far = @cheapest(batches, first, rest, second)
  if not is_in(rest, second) { return so_far }
  proof removing(rest, second)
  cost = @step(batches[first], batches[second]).cost
    + (@cheapest(batches, second, without(rest, second), batches.size) else 0)
  min(cost, so_far else cost)
}

spec fn Sequencer.onward(self, batches: [Size], first: Bit, rest: Picked) -> Int {
  require first < batches.size <= most_pins_searched_exactly

  @cheapest(batches, first, rest, batches.size) else 0
}

spec fn Sequencer.by_way_of(self, batches: [Size], first: Bit, rest: Picked, second: Bit) -> Int {
  require first < batches.size and second < batches.size <= most_pins_searched_exactly

  @step(batches[first], batches[second]).cost + @onward(batches, second, without(rest, second))
}

spec fn Sequencer.is_best(
  self,
  batches: [Size],
  first: Bit,
  rest: Picked,
  cost: Int,
  second: Size,
) -> Bool {
  opaque

  require first < batches.size <= most_pins_searched_exactly

  cost == @onward(batches, first, rest)
    and (rest == 0
      or (second < batches.size
        and is_in(rest, second)
        and cost == @by_way_of(batches, first, rest, second)))
}

spec fn entry_for(set: Int, first: Int, count: Int) -> Int {
  opaque

  set * count + first
}

// The table is right up to the entry for `next_set` and `next_first`.
spec fn Sequencer.is_filled(
  self,
  batches: [Size],
  costs: [Int],
  seconds: [Size],
  next_set: Int,
  next_first: Int,
) -> Bool {
  opaque

  require batches.size <= most_pins_searched_exactly

  every set: Picked {
    every first in 0..batches.size {
      entry = entry_for(set, first, batches.size)
      if is_in(set, first) and (set < next_set or (set == next_set and first < next_first)) {
        0 <= entry < costs.size
          and entry < seconds.size
          and @is_best(batches, first, without(set, first), costs[entry], seconds[entry])
      }
    }
  }
}

proof fn Sequencer.reading(
  self,
  batches: [Size],
  costs: [Int],
  seconds: [Size],
  next_set: Int,
  next_first: Int,
  set: Picked,
  first: Bit,
) {
  require first < batches.size <= most_pins_searched_exactly
    and set < next_set
    and is_in(set, first)
  require @is_filled(batches, costs, seconds, next_set, next_first)

  spec entry = set * batches.size + first
  claim 0 <= entry < costs.size
    and entry < seconds.size
    and @is_best(batches, first, without(set, first), costs[entry], seconds[entry])
    and costs[entry] == @onward(batches, first, without(set, first))

  prove entry == entry_for(set, first, batches.size)
}

proof fn Sequencer.filling(
  self,
  batches: [Size],
  costs: [Int],
  seconds: [Size],
  set: Picked,
  first: Bit,
  cost: Int,
  second: Size,
) {
  require first < batches.size <= most_pins_searched_exactly

  spec entry = set * batches.size + first

  require 0 <= entry < costs.size and entry < seconds.size
  require @is_filled(batches, costs, seconds, set, first)
  require @is_best(batches, first, without(set, first), cost, second)

  claim @is_filled(
    batches,
    costs.with_item_at(entry, cost),
    seconds.with_item_at(entry, second),
    set,
    first + 1,
  )
}

proof fn Sequencer.no_second_is_cheaper(
  self,
  batches: [Size],
  first: Bit,
  rest: Picked,
  second: Bit,
  tried: Int,
) {
  require first < batches.size
    and second < tried <= batches.size <= most_pins_searched_exactly
    and is_in(rest, second)
  claim (@cheapest(batches, first, rest, tried) else 0) <= @by_way_of(batches, first, rest, second)

  if second < tried - 1 {
    @no_second_is_cheaper(batches, first, rest, second, tried - 1)
  }
}

// `order` has the batches of `set`, and begins with the one that `first` stands for.
proof fn Sequencer.no_ending_is_cheaper(
  self,
  batches: [Size],
  set: Picked,
  first: Bit,
  order: [Size],
) {
  require first < batches.size <= most_pins_searched_exactly and is_in(set, first)
  require order.size > 0 and order[0] == batches[first]
  require every batch: Size {
    order.count_of(batch) == times_picked(batches, set, batch, batches.size)
  }

  decreases order.size
  claim @onward(batches, first, without(set, first)) <= @cost_of(order)

  rest = without(set, first)
  unpicking(batches, set, first, batches.size)

  if order.size == 1 {
    prove every bit in 0..batches.size { not is_in(rest, bit) } by {
      prove times_picked(batches, rest, batches[bit], batches.size) == 0
    }
  } else {
    prove times_picked(batches, rest, order[1], batches.size) > 0
    prove every second in 0..batches.size {
      if is_in(rest, second) and batches[second] == order[1] {
        @onward(batches, first, rest) <= @cost_of(order)
      }
    } by {
      @no_ending_is_cheaper(batches, rest, second, order[1..])
      @no_second_is_cheaper(batches, first, rest, second, batches.size)
    }
  }
}

proof fn Sequencer.no_order_is_cheaper(self, batches: [Size], least: Int, order: [Size]) {
  require 0 < batches.size <= most_pins_searched_exactly and is_permutation(order, batches)

  spec all = (1 << batches.size) - 1

  require every first in 0..batches.size { least <= @onward(batches, first, without(all, first)) }

  claim least <= @cost_of(order)

  all_are_picked(batches)

  prove every first in 0..batches.size {
    if batches[first] == order[0] { least <= @cost_of(order) }
  } by {
    @no_ending_is_cheaper(batches, all, first, order)
  }
}
