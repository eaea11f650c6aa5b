// Finds the order of one day's batches that needs the least cleaning.
import ./flavor { cleaning_between }
import ./week { CleaningTimes, Request }

// The exact search doubles in cost with each batch, so a longer day gets an estimate.
pub const most_searched_exactly = 10

// Batches in the order that they're frozen, as positions among the week's requests.
pub type Order = List<Size>

// The search compares each pair of flavors many times, so their cleaning is worked out once.
pub type Sequencer { freezing: List<Int>, cleaning: List<List<Int>>, closing_wash: Int }

pub fn Sequencer.new(requests: [Request], times: CleaningTimes) -> Sequencer {
  Sequencer {
    freezing: requests.map(request => request.batch.minutes),
    cleaning: requests.map(first => requests.map(next => {
      times.minutes_for(cleaning_between(first.batch.flavor, next.batch.flavor))
    })),
    closing_wash: times.wash,
  }
}

fn Sequencer.cleaning_after(self, batch: Size, next: Size?) -> Int {
  if next is some(following) { @cleaning[batch][following] } else { @closing_wash }
}

// The minutes from the first batch's start to the end of the closing wash.
pub fn Sequencer.length(self, order: [Size]) -> Int {
  var minutes = 0
  for at, batch in order {
    minutes += @freezing[batch] + @cleaning_after(batch, order.get(at + 1))
  }

  minutes
}

fn Sequencer.cleaning_added(self, order: [Size], at: Size, batch: Size) -> Int {
  after = @cleaning_after(batch, order.get(at))
  if at == 0 { return after }
  previous = order[at - 1]
  @cleaning[previous][batch] + after - @cleaning_after(previous, order.get(at))
}

// A place for one more batch, and how much longer it makes the day.
pub data Insertion { at: Size, minutes: Int }

// Finds where the batch adds the least cleaning, if the others stay in their order.
pub fn Sequencer.best_insertion(self, order: [Size], batch: Size) -> Insertion {
  var best: Size = order.size, least = @cleaning_added(order, order.size, batch)
  for at in reverse 0..order.size {
    added = @cleaning_added(order, at, batch)
    if added < least { (best, least) = (at, added) }
  }

  Insertion { at: best, minutes: @freezing[batch] + least }
}

pub fn Sequencer.insert(self, edit order: Order, batch: Size) {
  order.insert(@best_insertion(order, batch).at, batch)
}

// The same batches in the shortest order that can be found. If none is shorter, they stay put.
pub fn Sequencer.shortest(self, order: [Size]) -> Order {
  searched = min(order.size, most_searched_exactly)
  var found = @search(order[..searched])
  for batch in order[searched..] { @insert(edit found, batch) }
  if @length(found) < @length(order) { found } else { order }
}

// The least cleaning with which some batches can end a day, and the second of them.
data Ending { cleaning: Int, second: Size }

// This is the Held-Karp algorithm. The bits of `set` pick some of the batches, and the entry at
// `set * count + first` is the best ending that has just those, and begins with `first`.
fn Sequencer.best_endings(self, batches: [Size]) -> List<Ending> {
  count = batches.size
  var endings = List.filled((1 << count) * count, Ending { cleaning: @closing_wash, second: 0 })
  for set in 1..(1 << count) {
    for first in 0..count {
      if not has_bit(set, first) { continue }
      rest = set - (1 << first)
      var least = Int.max_value()
      for second in 0..count {
        if not has_bit(rest, second) { continue }
        cleaning =
          @cleaning[batches[first]][batches[second]] + endings[rest * count + second].cleaning
        if cleaning < least {
          least = cleaning
          endings[set * count + first] = Ending { cleaning, second }
        }
      }
    }
  }

  endings
}

fn has_bit(set: Int, bit: Size) -> Bool { ((set >> bit) & 1) == 1 }

fn Sequencer.search(self, batches: [Size]) -> Order {
  (count, endings) = (batches.size, @best_endings(batches))
  var set = (1 << count) - 1, order = Order()
  starts = List.filled_by(count, first => first)
  var next = starts.min_by(first => endings[set * count + first].cleaning) else return order
  while set != 0 {
    order.push(batches[next])
    (set, next) = (set - (1 << next), endings[set * count + next].second)
  }

  order
}
