// Why a day can't hold its batches: too few minutes, or someone's hours.
part of packing

spec fn Packing.has_just(self, day: Size, order: List<Request>) -> Bool {
  every request: Request { order.count_of(request) == @times_on(day, request) }
}

// No order of the day's batches takes less time, unless there are too many to search.
pub spec fn Packing.takes_at_least(self, minutes: Int, day: Size) -> Bool {
  every other: List<Request> {
    if @has_just(day, other) and other.size <= most_pins_searched_exactly {
      minutes <= time_taken(other, @week().times)
    }
  }
}

// The hours of someone with a batch on the day cut into it, and no order keeps everyone's, unless
// there are too many to search.
pub spec fn Packing.has_a_clash(self, day: Size) -> Bool {
  hours = @week().open_days.get(day) else return false
  is_cut_into = any request: Request {
    @times_on(day, request) > 0 and Availability(request.limits, hours).cuts_into(hours)
  }

  is_cut_into and every other: List<Request> {
    if @has_just(day, other) and other.size <= most_searched_exactly {
      end_time(other, hours.opens, hours, @week().times) is none
    }
  }
}

// How long the day's pins would take if their makers could come at any time. It comes after
// `reorder_thoroughly`, which has found that already unless someone's hours cut in.
pub fn Packing.least_minutes(self, day: Size) -> Int {
  proved require @is_sequenced() and @is_ordered_thoroughly(day) and not @keeps_hours(day)
  claim @takes_at_least(result, day)
  claim result > @week().open_days[day].minutes() or @has_a_clash(day)

  (sequencer, order) = (@problem.sequencer, @orders[day])
  if not @problem.days[day].has_limits_on(order) {
    minutes = @length(order)
    prove sequencer.knows(order)
    proof sequencer.running_freely(order, @week().open_days[day].opens, @problem.days[day])
    proof @taking_least(day, order)
    return minutes
  }

  shortest =
    sequencer.shortest(order, most_searched: most_pins_searched_exactly, tries: tries_for_pins)
  proof @taking_least(day, shortest)
  proof @clashing(day)
  @length(shortest)
}

// Names the makers whose hours keep this day from holding its batches, and any `newcomer`. Each is
// let off if it wouldn't fit even without their limits, so nobody is named needlessly.
pub fn Packing.makers_in_the_way(self, day: Size, newcomer: read Request? = none) -> List<Text> {
  var order = copy @orders[day], opening = copy @problem.days[day], blamed = List<Text>()
  sequencer = @problem.sequencer
  if newcomer is some(request) {
    sequencer.insert_within(edit order, @position_of(request), opening)
  }

  // If several makers would each do, the newcomer's own is the one to name, so they go last.
  makers: List<Size> = List.filled_by(@problem.week.makers.size, maker => maker)
  for maker in makers.sorted_by(it => it == newcomer?.maker) {
    own = order.filter(batch => @problem.requests[batch].maker == maker)
    if not opening.has_limits_on(own) { continue }
    freer = opening.freeing(own)
    is_let_off = freer.has_limits_on(order)
      and sequencer.run(sequencer.best_order(order, freer), freer).overrun > 0
    if is_let_off { opening = freer } else { blamed.push(@problem.week.makers[maker].name) }
  }

  blamed
}
