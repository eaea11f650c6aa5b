// Slower searches for one day's order, which are tried before its pins are refused.
part of packing

const most_other_starts = 20

// The day is in its shortest order, unless someone's hours cut in or it's too long even for pins.
pub spec fn Packing.is_ordered_thoroughly(self, day: Size) -> Bool {
  day < @orders.size
    and (@orders[day].size > most_pins_searched_exactly
      or @problem.days[day].cuts_any(@orders[day])
      or @problem.sequencer.is_shortest(@orders[day]))
}

// Starts from the day's order as it stands, but searches more batches exactly than the rounds do,
// and gives an estimate more tries.
pub fn Packing.reorder_thoroughly(edit self, day: Size) {
  claim @is_ordered_thoroughly(day)
  claim @week() == old @week()
  claim if old @is_sequenced() { @is_sequenced() }
  claim every request: Request { @times_placed(request) == (old self).times_placed(request) }
  claim every any_day: Size {
    every request: Request {
      @times_on(any_day, request) == (old self).times_on(any_day, request)
    }
  }

  @orders[day] = @problem.sequencer.best_order(
    @orders[day],
    @problem.days[day],
    most_searched: most_pins_searched_exactly,
    tries: tries_for_pins,
  )
}

// An estimate can get stuck short of an order that fits, so this repeats `reorder_thoroughly` with
// each of several batches put first. It changes nothing unless it finds such an order.
pub fn Packing.reorder_from_other_starts(edit self, day: Size) {
  claim @keeps_hours(day) or identical(self, old self)
  claim @week() == old @week()
  claim if old @is_sequenced() { @is_sequenced() }
  claim every request: Request { @times_placed(request) == (old self).times_placed(request) }
  claim every any_day: Size {
    every request: Request {
      @times_on(any_day, request) == (old self).times_on(any_day, request)
    }
  }

  order = copy @orders[day]
  for cut in 0..min(order.size, most_other_starts) {
    var attempt = copy self
    attempt.orders[day] = order[cut..] + order[..cut]
    attempt.reorder_thoroughly(day)
    if attempt.overruns(day) { continue }
    self = attempt
    return
  }
}
