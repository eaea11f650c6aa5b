// Trading misses room that takes several moves at once. This tries every way to deal the batches
// out among the days, so it's only for a few of them.
part of packing

// Each bit stands for one of the batches.
type Hand = Int

fn Packing.fit_by_dealing(self, request: Request) -> Packing? {
  require request.batch.pin is none
  claim if result is some(fuller) { fuller.moves_no_pin_of(self) }
  claim if result is some(fuller) and @is_sequenced() { fuller.is_sequenced() }
  claim if result is some(fuller) { fuller.has_just_gained(request, self) }

  batches = @orders.flat_map(order => order) + [@position_of(request)]
  prove every other: Size {
    batches.count_of(other) == times_in(@orders, other) + Int(other == @problem.position(request))
  } by {
    joining(@orders, other)
  }

  hands = try deal(batches.size, List.filled_by(@orders.size, day => @hands_for(day, batches)))
  var orders = @pins_by_day()
  for at, batch in batches {
    invariant every other: Size {
      times_in(orders, other)
        == if @problem.has_pin(other) {
          times_in(@orders, other)
        } else {
          batches[..at].count_of(other)
        }
    }

    if not @problem.has_pin(batch) { orders[holder_of(at, hands)].push(batch) }
  }

  var dealt = Packing { problem: @problem, orders }
  dealt.resequence_changed_days(self)
  dealt
}

fn Packing.pins_by_day(self) -> List<Order> {
  claim result.size == @orders.size
  claim every day, pins in result {
    every batch: Size {
      pins.count_of(batch) == if @problem.has_pin(batch) { @orders[day].count_of(batch) } else { 0 }
    }
  }

  claim every batch: Size {
    times_in(result, batch) == if @problem.has_pin(batch) { times_in(@orders, batch) } else { 0 }
  }

  var pins = List<Order>()
  for order in @orders { pins.push(order.filter(batch => @problem.has_pin(batch))) }

  pins
}

// The sets of these batches that fit the day, and have none that's pinned to another.
fn Packing.hands_for(self, day: Size, batches: [Size]) -> List<Hand> {
  var barred = 0
  for at, batch in batches {
    if @problem.has_pin(batch) and not @orders[day].has(batch) { barred |= 1 << at }
  }

  @problem.sequencer.sets_that_fit(batches, @problem.days[day]).filter(hand => (hand & barred) == 0)
}

// Returns a hand for each day, or none if the batches can't all be dealt. `days` has the hands that
// each day could take.
fn deal(batch_count: Size, days: [List<Hand>]) -> List<Hand>? {
  set_count = 1 << batch_count

  // For each set of batches, one way to deal just those to the days so far.
  var ways: List<List<Hand>?> = List.filled(set_count, none)
  ways[0] = List<Hand>()
  for hands in days {
    earlier_ways = replace(edit ways, List.filled(set_count, none))
    for dealt, earlier_way in earlier_ways {
      way = earlier_way else continue
      for hand in hands {
        if (hand & dealt) == 0 and ways[dealt | hand] is none { ways[dealt | hand] = way + [hand] }
      }
    }
  }

  ways[set_count - 1]
}

fn holder_of(batch: Size, hands: [Hand]) -> Size {
  hands.find_where(hand => (hand & (1 << batch)) != 0) else panic("every batch is dealt")
}
