// Places a week's pins, before any round is played. This alone decides whether a change is refused.
import ./packing { Packing }
import ./refusals { PinRefusal, pins_clash, pins_take_at_least }
import ./week { Request, Week }
import ./availability { Availability }

// How long to look for an order of a day's pins. A new pin or an edit has time for the usual
// search. A saved week gets the longer one, since a refusal would lose it.
pub type PinSearch = usual | longer

// A week whose pins have been found to fit, before its first round.
pub type PinsPlaced { pub readonly week: Week, pub readonly packing: Packing }
  claim identical(@week.as_played(), @week) and @packing.week() == @week
  claim @packing.keeps_pins() and @packing.is_sequenced()
  claim every request: Request {
    @packing.times_placed(request) == Int(@week.lists(request) and request.batch.pin is not none)
  }

pub fn PinsPlaced.new(entered: Week, search: PinSearch = :usual) -> PinsPlaced fails PinRefusal {
  claim if succeeds { result.week == entered.with_pins_first() }
  claim if fails PinRefusal(refusal) { refusal.is_true_of(entered.with_pins_first()) }

  week = entered.with_pins_first()
  var packing = Packing(week)
  requests = week.requests()
  for at, request in requests {
    invariant has_the_pins_among(requests[..at], packing, week)

    day = request.batch.pin else continue
    position = week.pinned_day(request) else fail PinRefusal.closed(day)
    if Availability(request.limits, week.open_days[position]).is_empty() {
      fail PinRefusal.away(day, week.makers[request.maker].name, request.batch.flavor.name)
    }

    packing.add(position, request)
  }

  for position, hours in week.open_days {
    invariant has_the_pins_among(requests, packing, week)

    if packing.overruns(position) { packing.reorder_thoroughly(position) }
    if search == :longer and packing.overruns(position) {
      packing.reorder_from_other_starts(position)
    }

    if not packing.overruns(position) { continue }
    needed = packing.least_minutes(position)
    prove pins_take_at_least(needed, position, week)
    if needed > hours.minutes() {
      fail PinRefusal.overbooked(hours.day, needed, hours.minutes())
    }

    prove pins_clash(position, week)
    fail PinRefusal.clash(hours.day, packing.makers_in_the_way(position))
  }

  PinsPlaced { week, packing }
}

// Just the pinned ones of these requests are packed, each on its own day.
spec fn has_the_pins_among(requests: [Request], packing: Packing, week: Week) -> Bool {
  packing.week() == week
    and packing.is_sequenced()
    and every request in requests {
      request.batch.pin is none or week.pinned_day(request) is not none
    }
    and every request: Request {
      packing.times_placed(request)
        == if request.batch.pin is none { 0 } else { requests.count_of(request) }
    }
    and every day: Size {
      every request: Request {
        packing.times_on(day, request)
          == if week.pinned_day(request) == day { requests.count_of(request) } else { 0 }
      }
    }
}

pub fn pins_fit(week: Week) -> Bool {
  _ = PinsPlaced(week) catch _ { return false }
  true
}
