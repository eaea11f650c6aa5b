// Why a day can't hold its batches: too few minutes, or someone's hours.
part of packing

// How long the day's pins would take if their makers could come at any time. It's for a day that
// has been through `search_harder`, which has found that already unless someone's hours cut in.
pub fn Packing.least_minutes(self, day: Size) -> Int {
  (sequencer, order) = (@problem.sequencer, @orders[day])
  if not @problem.days[day].limits(order) { return @length(order) }
  @length(
    sequencer.shortest(order, most_searched: most_pins_searched_exactly, tries: tries_for_pins)
  )
}

// The makers whose hours keep this day from holding its batches, and any `newcomer`. Each is let
// off if it wouldn't fit even without their limits, so nobody is named needlessly.
pub fn Packing.makers_in_the_way(self, day: Size, newcomer: read Request? = none) -> List<Size> {
  var order = copy @orders[day], opening = copy @problem.days[day], blamed = List<Size>()
  sequencer = @problem.sequencer
  if newcomer is some(request) { sequencer.place(edit order, @position_of(request), opening) }

  // If several makers would each do, the newcomer's own is the one to name, so they go last.
  makers: List<Size> = List.filled_by(@problem.week.makers.size, maker => maker)
  for maker in makers.sorted_by(it => it == newcomer?.maker) {
    own = order.filter(batch => @problem.requests[batch].maker == maker)
    if not opening.limits(own) { continue }
    freer = opening.freeing(own)
    is_let_off =
      freer.limits(order) and sequencer.run(sequencer.best_order(order, freer), freer).overrun > 0
    if is_let_off { opening = freer } else { blamed.push(maker) }
  }

  blamed
}
