// Tries every way to deal a few batches out among the days.

// Each bit stands for one of the batches.
pub type Hand = Int

// Returns a hand for each day, or none if the batches can't all be dealt. `days` has the hands that
// each day could take.
pub fn deal(batch_count: Size, days: [List<Hand>]) -> List<Hand>? {
  set_count = 1 << batch_count

  // For each set of batches, one way to deal just those to the days so far.
  var ways: List<List<Hand>?> = List.filled(set_count, none)
  ways[0] = List<Hand>()
  for hands in days {
    earlier_ways = replace(edit ways, List.filled(set_count, none))
    for dealt, earlier_way in earlier_ways {
      way = earlier_way else continue
      for hand in hands {
        if (hand & dealt) == 0 and ways[dealt | hand] is none { ways[dealt | hand] = way + [hand] }
      }
    }
  }

  ways[set_count - 1]
}

pub fn holder_of(batch: Size, hands: [Hand]) -> Size {
  hands.find_where(hand => (hand & (1 << batch)) != 0) else panic("every batch is dealt")
}
