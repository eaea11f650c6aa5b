// A week's plan, with the story of how it came about.
import ./packing { Packing }
import ./rounds { MissedTurn, Round, Rounds, charges_carry_over, play_rounds }
import ./schedule { Schedule }
import ./timetable { end_time, time_taken }
import ./week { Request, Week, Weekday }
import ./windows { Window, can_run_alone }

// The day that comes closest to holding a batch. `needed` counts the cleaning that it would add.
// If the day has those minutes, `in_the_way` names the makers whose hours keep the batch out. It
// doesn't hold their positions, since a List<Size> in the page's state slows the search's own
// lists.
pub data NearMiss { day: Weekday, needed: Int, spare: Int, in_the_way: List<Text> = [] }

// If there's no `near_miss`, no open day could hold the batch even alone.
pub data LeftOut { request: Request, turn: MissedTurn, near_miss: NearMiss? }

// Why a day can't hold the batches that are pinned to it.
pub type PinRefusal =
  | closed(day: Weekday)
  | away(day: Weekday, maker: Text, flavor: Text)
  | overbooked(day: Weekday, needed: Int, available: Int)
  | clash(day: Weekday, makers: List<Text>)

// A pin is refused only if its day is closed, its maker can't come, or no order of that day's pins
// would fit. With more than sixteen on the day, `needed` is an estimate, and with more than ten, so
// is a clash with the makers' hours.
pub spec fn PinRefusal.is_true_of(self, week: Week) -> Bool {
  opaque

  match self {
    :closed(day) => {
      (every hours in week.open_days { hours.day != day })
        and any request: Request { week.lists(request) and request.batch.pin == day }
    }
    :overbooked(day, needed, available) => any at, hours in week.open_days {
      hours.day == day
        and available == hours.closes - hours.opens
        and needed > available
        and pins_take_at_least(needed, at, week)
    }
    :away(day, maker, flavor) => any at, hours in week.open_days {
      hours.day == day and any request: Request {
        is_pinned_to(at, request, week)
          and week.makers[request.maker].name == maker
          and request.batch.flavor.name == flavor
          and Window(request.limits, hours).is_empty()
      }
    }
    :clash(day, _) => any at, hours in week.open_days { hours.day == day and pins_clash(at, week) }
  }
}

spec fn is_pinned_to(day: Size, request: Request, week: Week) -> Bool {
  week.lists(request) and week.pinned_day(request) == day
}

// The hours of someone who has a pin cut into the day, and no order of its pins keeps everyone's.
spec fn pins_clash(day: Size, week: Week) -> Bool {
  opaque

  hours = week.open_days.get(day) else return false
  (any request: Request {
    is_pinned_to(day, request, week) and Window(request.limits, hours).cuts_into(hours)
  })
    and every order: List<Request> {
      has_the_pins = every request: Request {
        order.count_of(request) == Int(is_pinned_to(day, request, week))
      }

      if has_the_pins and order.size <= 10 {
        end_time(order, hours.opens, hours, week.times) is none
      }
    }
}

spec fn pins_take_at_least(minutes: Int, day: Size, week: Week) -> Bool {
  opaque

  every order: List<Request> {
    has_the_pins = every request: Request {
      order.count_of(request) == Int(week.lists(request) and week.pinned_day(request) == day)
    }

    if has_the_pins and order.size <= 16 { minutes <= time_taken(order, week.times) }
  }
}

// Its rounds, schedules and notes have each batch as it was played. So look in `week` for a pin.
pub type Plan {
  pub readonly week: Week,
  pub readonly pins_alone: Frozen<Schedule>,
  pub readonly rounds: List<Round>,
  pub readonly schedule: Frozen<Schedule>,
  pub readonly left_out: List<LeftOut>,
}
  // So what's proved of a timetable holds for the week that was entered, in the replay too.
  claim @schedule.is_for(@week.as_played()) and @pins_alone.is_for(@week.as_played())
  claim every round in @rounds { round.schedule.is_for(@week.as_played()) }
  claim charges_carry_over(@pins_alone, @rounds, @schedule)
  // No batch is frozen when its maker can't be there, pinned or not, in any round of the replay.
  claim @schedule.keeps_makers_hours(@week) and @pins_alone.keeps_makers_hours(@week)
  claim every round in @rounds { round.schedule.keeps_makers_hours(@week) }
  // A pinned batch is frozen on its day, however it was pinned.
  claim every request: Request {
    if @week.lists(request) and request.batch.pin is some(day) {
      @schedule.runs(request.as_played(), day)
    }
  }
  // Each day of up to ten batches has the least cleaning that everyone's hours allow, and then
  // the earliest end.
  claim @schedule.has_best_orders()
  // Each batch that was entered is either frozen once, or has one note.
  claim every request: Request {
    notes = @left_out.map(note => note.request).count_of(request)
    @schedule.times_frozen(request) + notes == Int(@week.as_played().lists(request))
  }

// Only the week is saved, so this has to give the plan that the week had.
pub fn Plan.new(take week: Week) -> Plan fails PinRefusal {
  claim if succeeds {
    result.week == old week or result.week == (old week).with_pins_first()
  }

  claim if fails PinRefusal(refusal) { refusal.is_true_of((old week).with_pins_first()) }

  if week.as_played() != week and play_as_before(week) is some(plan) { return plan }
  play_afresh(week, is_accepted: true)
}

// It's none if the rounds don't put a batch where it's pinned, as in a save that's been edited, or
// that's from when cleaning was shared differently.
fn play_as_before(week: Week) -> Plan? {
  claim if result is some(plan) { plan.week == week }

  plan = play_afresh(week.as_played(), is_accepted: true) catch _ { return none }
  prove identical(plan.week.as_played(), week.as_played())
  are_pins_kept = week.requests().all(request => {
    request.batch.pin is not some(day) or plan.schedule.runs(request.as_played(), day)
  })

  if are_pins_kept { Plan { ..plan, week } } else { none }
}

fn play_afresh(entered: Week, is_accepted: Bool) -> Plan fails PinRefusal {
  claim if succeeds { result.week == entered.with_pins_first() }
  claim if fails PinRefusal(refusal) { refusal.is_true_of(entered.with_pins_first()) }

  place_pins(entered, is_accepted).play()
}

// A week whose pins have been found to fit, before its first round.
pub type PinsPlaced { week: Week, packing: Packing }
  claim identical(@week.as_played(), @week) and @packing.week() == @week
  claim @packing.keeps_pins() and @packing.is_sequenced()
  claim every request: Request {
    @packing.times_placed(request) == Int(@week.lists(request) and request.batch.pin is not none)
  }

// If the week was accepted before, its pins are known to fit, and a refusal would lose it. So they
// get a longer search than a new pin or an edit has time for.
fn place_pins(entered: Week, is_accepted: Bool = false) -> PinsPlaced fails PinRefusal {
  claim if succeeds { result.week == entered.with_pins_first() }
  claim if fails PinRefusal(refusal) { refusal.is_true_of(entered.with_pins_first()) }

  week = entered.with_pins_first()
  PinsPlaced { packing: pack_pins(week, is_accepted), week }
}

fn PinsPlaced.play(self) -> Plan {
  claim result.week == @week

  week = @week
  rounds = play_rounds(@packing, week.requests().filter(request => request.batch.pin is none))
  left_out = rounds.waiting.map(request => explain(request, rounds, week))
  prove left_out.map(note => note.request) == rounds.waiting
  proof rounds.pins_alone.keeping_hours(week)
  proof rounds.schedule.keeping_hours(week)
  prove every round in rounds.played { round.schedule.keeps_makers_hours(week) } by {
    round.schedule.keeping_hours(week)
  }

  Plan {
    week,
    pins_alone: rounds.pins_alone,
    rounds: rounds.played,
    schedule: rounds.schedule,
    left_out,
  }
}

// A change that has been accepted. So its week can be saved before the rounds are played, which
// can take seconds.
pub type Revision =
  | planned(Plan)
  | as_before(Week)  // Its rounds have been played before, perhaps under other names.
  | afresh(PinsPlaced)

pub fn Revision.week(self) -> Week {
  match self {
    :planned(plan) => plan.week
    :as_before(week) => week
    :afresh(pins) => pins.week
  }
}

pub fn Revision.plan(self) -> Plan {
  claim result.week == @week() or result.week == @week().with_pins_first()

  match self {
    :planned(plan) => plan
    :as_before(week) => plan_again(week)
    :afresh(pins) => pins.play()
  }
}

// This is for a week whose pins are known to fit.
pub fn plan_again(week: Week) -> Plan {
  Plan(week) catch _ { panic("a week that was accepted before has been refused") }
}

// Every edit goes through here, since a shorter day or a longer batch can break a pin just as a new
// pin can. All but a new name play the rounds afresh. It only reads the plan, so an edit that's
// refused leaves that intact.
pub fn Plan.accept_edit(self, week: Week) -> Revision fails PinRefusal {
  claim if succeeds {
    result.week() == week or result.week() == week.with_pins_first()
  }

  claim if fails PinRefusal(refusal) { refusal.is_true_of(week.with_pins_first()) }

  if week.without_names() == @week.without_names() { :as_before(week) } else { accept_afresh(week) }
}

pub fn accept_afresh(week: Week) -> Revision fails PinRefusal {
  claim if succeeds { result.week() == week.with_pins_first() }
  claim if fails PinRefusal(refusal) { refusal.is_true_of(week.with_pins_first()) }

  :afresh(place_pins(week))
}

spec fn Plan.is_there_already(self, request: Request, pin: Weekday?) -> Bool {
  day = pin else return request.batch.is_pinned_in_place
  request.batch.pin == day
    or (request.batch.pin is none and @schedule.runs(request.as_played(), day))
}

// What the plan would be if this batch had this pin, or none.
pub fn Plan.with_pin(self, batch_id: Int, pin: Weekday?) -> Plan fails PinRefusal {
  // Pinning a batch where it is, or taking such a pin out, is never refused and moves nothing.
  claim if @week.request(batch_id) is some(request) and @is_there_already(request, pin) {
    succeeds
      and identical(result, Plan { ..self, week: result.week })
      and result.week.as_played() == @week.as_played()
  }

  // The batch gets the pin, and nothing else that was entered changes.
  claim if succeeds and @week.request(batch_id) is some(request) {
    result.week.with_pins_first() == @week.with_pin(request, pin).with_pins_first()
  }

  claim if fails PinRefusal(refusal) {
    @week.request(batch_id) is some(request)
      and refusal.is_true_of(@week.with_pin(request, pin).with_pins_first())
  }

  @accept_pin(batch_id, pin).plan()
}

pub fn Plan.accept_pin(self, batch_id: Int, pin: Weekday?) -> Revision fails PinRefusal {
  request = @week.request(batch_id) else return :planned(self)
  if request.batch.pin == pin { return :planned(self) }
  var week = @week.with_pin(request, pin)
  played = request.as_played()
  stays = played.batch.pin is none and (pin is not some(day) or @schedule.runs(played, day))
  if not stays { return accept_afresh(week) }
  week.makers[request.maker].batches[request.rank].is_pinned_in_place = pin is not none

  prove identical(week.as_played(), @week.as_played())
  :planned(Plan { ..self, week })
}

// The schedule as it stood when this many rounds had been played.
pub fn Plan.after_round(self, count: Int) -> Frozen<Schedule> {
  // So what's proved of the finished plan holds for what's drawn, even with no rounds.
  claim if count >= @rounds.size { result == @schedule }

  if count >= @rounds.size { return @schedule }
  if count <= 0 { @pins_alone } else { @rounds[count - 1].schedule }
}

pub fn plan_without_pins(take week: Week) -> Plan {
  week.unpin_all()
  Plan(week) catch _ { panic("only a pin can be refused") }
}

pub fn pins_fit(week: Week) -> Bool {
  _ = pack_pins(week, is_accepted: false) catch _ { return false }
  true
}

fn pack_pins(week: Week, is_accepted: Bool) -> Packing fails PinRefusal {
  claim if fails PinRefusal(refusal) { refusal.is_true_of(week) }
  claim if succeeds {
    result.week() == week and result.keeps_pins() and result.is_sequenced()
  }

  claim if succeeds {
    every request: Request {
      result.times_placed(request) == Int(week.lists(request) and request.batch.pin is not none)
    }
  }

  var packing = Packing(week)
  requests = week.requests()
  for at, request in requests {
    invariant has_the_pins_among(requests[..at], packing, week)

    day = request.batch.pin else continue
    position = week.pinned_day(request) else fail PinRefusal.closed(day)
    if Window(request.limits, week.open_days[position]).is_empty() {
      fail PinRefusal.away(day, week.makers[request.maker].name, request.batch.flavor.name)
    }

    packing.add(position, request)
  }

  for position, hours in week.open_days {
    invariant has_the_pins_among(requests, packing, week)

    if packing.overruns(position) { packing.search_harder(position) }
    if is_accepted and packing.overruns(position) { packing.search_again(position) }
    if not packing.overruns(position) { continue }
    needed = packing.least_minutes(position)
    prove pins_take_at_least(needed, position, week)
    if needed > hours.minutes() {
      fail PinRefusal.overbooked(hours.day, needed, hours.minutes())
    }

    prove pins_clash(position, week)
    fail PinRefusal.clash(hours.day, packing.makers_in_the_way(position))
  }

  packing
}

// Just the pinned ones of these requests are packed, each on its own day.
spec fn has_the_pins_among(requests: [Request], packing: Packing, week: Week) -> Bool {
  packing.week() == week
    and packing.is_sequenced()
    and every request in requests {
      request.batch.pin is none or week.pinned_day(request) is not none
    }
    and every request: Request {
      packing.times_placed(request)
        == if request.batch.pin is none { 0 } else { requests.count_of(request) }
    }
    and every day: Size {
      every request: Request {
        packing.times_on(day, request)
          == if week.pinned_day(request) == day { requests.count_of(request) } else { 0 }
      }
    }
}

fn explain(request: Request, rounds: Rounds, week: Week) -> LeftOut {
  claim result.request == request

  turn = rounds.missed_turns.get(request.batch.id) else panic("the last round notes every batch")
  LeftOut { request, turn, near_miss: nearest_fit(request, rounds.packing, week) }
}

fn nearest_fit(request: Request, packing: Packing, week: Week) -> NearMiss? {
  var misses = List<(Size, Int, Int)>()
  for at, hours in week.open_days {
    if not can_run_alone(request, hours, week) { continue }
    misses.push((at, packing.minutes_added(at, request), packing.spare(at)))
  }

  (at, needed, spare) = try misses.min_by(miss => miss.1 - miss.2)
  in_the_way: List<Text> = if needed > spare {
    []
  } else {
    packing.makers_in_the_way(at, newcomer: request)
  }

  NearMiss { day: week.open_days[at].day, needed, spare, in_the_way }
}
