// Tries every way to deal a few batches out among the days.

// Each bit stands for one of the batches.
pub type Hand = Int

// `barred` has the batches that are pinned to other days.
pub data Room { minutes: Int, barred: Hand }

// Returns a hand for each day, or none if the batches can't all be dealt. `lengths` has the minutes
// that each possible hand takes.
pub fn deal(lengths: [Int], days: [Room]) -> List<Hand>? {
  every_hand: List<Hand> = List.filled_by(lengths.size, hand => hand)

  // For each set of batches, one way to deal just those to the days so far.
  var ways: List<List<Hand>?> = List.filled(lengths.size, none)
  ways[0] = List<Hand>()
  for day in days {
    hands = every_hand.filter(hand => lengths[hand] <= day.minutes and (hand & day.barred) == 0)
    earlier_ways = replace(edit ways, List.filled(lengths.size, none))
    for dealt, earlier_way in earlier_ways {
      way = earlier_way else continue
      for hand in hands {
        if (hand & dealt) == 0 and ways[dealt | hand] is none { ways[dealt | hand] = way + [hand] }
      }
    }
  }

  ways[lengths.size - 1]
}

pub fn holder_of(batch: Size, hands: [Hand]) -> Size {
  hands.find_where(hand => (hand & (1 << batch)) != 0) else panic("every batch is dealt")
}
