// Why the cheapest order is also the shortest.
part of sequencing

// The cost is the cleaning between batches, and a little more for the allergens.
proof fn Sequencer.cost_follows_minutes(self, order: [Size]) {
  require order.size > 0

  spec cleaning = @takes(order) - order.sum(batch => @freezing.get(batch) else 0) - @closing_wash
  claim 0
    <= @cost_of(order) - cleaning * cost_of_a_minute
    <= most_allergens_counted * (order.size - 1)

  if order.size > 1 { @cost_follows_minutes(order[1..]) }
}

proof fn Sequencer.cheaper_is_no_longer(self, cheaper: [Size], other: [Size], batches: [Size]) {
  require is_permutation(cheaper, batches) and is_permutation(other, batches)
  require batches.size <= most_pins_searched_exactly and @cost_of(cheaper) <= @cost_of(other)
  claim @takes(cheaper) <= @takes(other)

  prove cheaper.size == batches.size and other.size == batches.size

  if batches.size > 0 { @cost_follows_minutes(cheaper) }
}

// The sequencer's tables agree with a timetable.
pub proof fn Sequencer.timing(
  self,
  all: [Request],
  times: CleaningTimes,
  order: [Size],
  requests: [Request],
) {
  require @is_for(all, times) and order.size == requests.size
  require every at, batch in order { batch < all.size and requests[at] == all[batch] }
  claim @takes(order) == time_taken(requests, times)

  if order.size > 0 { @timing(all, times, order[1..], requests[1..]) }
}
