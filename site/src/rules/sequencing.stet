// Finds the order of one day's batches that needs the least cleaning.
import ./flavor { Flavor, cleaning_between }
import ./week { CleaningTimes, Request }

// The exact search doubles in cost with each batch, so a longer day gets an estimate.
pub const most_searched_exactly = 10

// A pin's refusal is rare enough to be worth a slower search.
pub const most_pins_searched_exactly = 16

// Batches in the order that they're frozen, as positions among the week's requests.
pub type Order = List<Size>

// What it takes to go from one batch to another. `cost` ranks by minutes, and then by how many
// allergens are washed out. So if lemon can go first at no cost, vanilla isn't made to share the
// wash after pistachio.
data Changeover { minutes: Int, cost: Int }

const most_allergens_counted = 20
const cost_of_a_minute = most_allergens_counted * most_pins_searched_exactly

fn changeover(first: Flavor, next: Flavor, times: CleaningTimes) -> Changeover {
  minutes: Int = times.minutes_for(cleaning_between(first, next))
  allergens = min(first.allergens_foreign_to(next).size, most_allergens_counted)
  Changeover { minutes, cost: minutes * cost_of_a_minute + allergens }
}

// The search compares each pair of flavors many times, so their changeovers are worked out once.
pub type Sequencer { freezing: List<Int>, changeovers: List<List<Changeover>>, closing_wash: Int }

pub fn Sequencer.new(requests: [Request], times: CleaningTimes) -> Sequencer {
  flavors = requests.map(request => request.batch.flavor)
  Sequencer {
    freezing: requests.map(request => request.batch.minutes),
    changeovers: flavors.map(first => flavors.map(next => changeover(first, next, times))),
    closing_wash: times.wash,
  }
}

fn Sequencer.cleaning_after(self, batch: Size, next: Size?) -> Int {
  if next is some(following) { @changeovers[batch][following].minutes } else { @closing_wash }
}

// The minutes from the first batch's start to the end of the closing wash.
pub fn Sequencer.length(self, order: [Size]) -> Int {
  var minutes = 0
  for at, batch in order {
    minutes += @freezing[batch] + @cleaning_after(batch, order.get(at + 1))
  }

  minutes
}

fn Sequencer.cleaning_added(self, order: [Size], at: Size, batch: Size) -> Int {
  after = @cleaning_after(batch, order.get(at))
  if at == 0 { return after }
  previous = order[at - 1]
  @changeovers[previous][batch].minutes + after - @cleaning_after(previous, order.get(at))
}

// A place for one more batch, and how much longer it makes the day.
pub data Insertion { at: Size, minutes: Int }

// Finds where the batch adds the least cleaning, if the others stay in their order.
pub fn Sequencer.best_insertion(self, order: [Size], batch: Size) -> Insertion {
  var best: Size = order.size, least = @cleaning_added(order, order.size, batch)
  for at in reverse 0..order.size {
    added = @cleaning_added(order, at, batch)
    if added < least { (best, least) = (at, added) }
  }

  Insertion { at: best, minutes: @freezing[batch] + least }
}

pub fn Sequencer.insert(self, edit order: Order, batch: Size) {
  order.insert(@best_insertion(order, batch).at, batch)
}

// The same batches in the shortest order that can be found. It's never longer than `order`.
pub fn Sequencer.shortest(
  self,
  order: [Size],
  most_searched: Size = most_searched_exactly,
) -> Order {
  searched = min(order.size, most_searched)
  var found = @search(order[..searched])
  for batch in order[searched..] { @insert(edit found, batch) }
  if @length(found) <= @length(order) { found } else { order }
}

// This is the Held-Karp algorithm. The bits of `set` pick some of the batches, and the entries at
// `set * count + first` are for the cheapest way to end a day with just those, from `first` on.
data Endings { costs: List<Int>, seconds: List<Size> }

fn Sequencer.best_endings(self, batches: [Size]) -> Endings {
  require batches.size <= most_pins_searched_exactly

  count = batches.size
  step_costs = batches.flat_map(first => batches.map(next => @changeovers[first][next].cost))
  var costs = List.filled((1 << count) * count, 0), seconds = List.filled(costs.size, Size(0))
  for set in 1..(1 << count) {
    for first in 0..count {
      rest = set & ~(1 << first)
      if rest == set or rest == 0 { continue }
      (entry, rest_entries) = (set * count + first, rest * count)
      var is_first_try = true
      for second in 0..count {
        if (rest & (1 << second)) == 0 { continue }
        cost = step_costs[first * count + second] + costs[rest_entries + second]
        if is_first_try or cost < costs[entry] { (costs[entry], seconds[entry]) = (cost, second) }
        is_first_try = false
      }
    }
  }

  Endings { costs, seconds }
}

fn Sequencer.search(self, batches: [Size]) -> Order {
  (count, endings) = (batches.size, @best_endings(batches))
  var set = (1 << count) - 1, order = Order()
  starts = List.filled_by(count, first => first)
  var next = starts.min_by(first => endings.costs[set * count + first]) else return order
  while set != 0 {
    order.push(batches[next])
    (set, next) = (set - (1 << next), endings.seconds[set * count + next])
  }

  order
}

// The length of the shortest order of each set of these batches, as picked by its position's bits.
pub fn Sequencer.shortest_lengths(self, batches: [Size]) -> List<Int> {
  (count, endings) = (batches.size, @best_endings(batches))
  List.filled_by(1 << count, set => {
    var freezing = 0, least: Int? = none
    for first, batch in batches {
      if (set & (1 << first)) == 0 { continue }
      cost = endings.costs[set * count + first]
      freezing += @freezing[batch]
      least = min(cost, least else cost)
    }

    if least is some(cost) { freezing + cost / cost_of_a_minute + @closing_wash } else { 0 }
  })
}
