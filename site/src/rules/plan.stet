// A week's plan, with the story of how it came about.
import ./nearest_fit { NearMiss, nearest_fit }
import ./pinning { PinsPlaced }
import ./refusals { PinRefusal }
import ./rounds { MissedTurn, Round, Rounds, charges_carry_over, play_rounds }
import ./schedule { Schedule }
import ./week { Request, Week, Weekday }

// If there's no `near_miss`, no open day could hold the batch even alone.
pub data LeftOut { request: Request, turn: MissedTurn, near_miss: NearMiss? }

// Its rounds, schedules and notes have each batch as it was played. So look in `week` for a pin.
pub type Plan {
  pub readonly week: Week,
  pub readonly pins_alone: Frozen<Schedule>,
  pub readonly rounds: List<Round>,
  pub readonly schedule: Frozen<Schedule>,
  pub readonly left_out: List<LeftOut>,
}
  // So what's proved of a timetable holds for the week that was entered, in the replay too.
  claim @schedule.is_for(@week.as_played()) and @pins_alone.is_for(@week.as_played())
  claim every round in @rounds { round.schedule.is_for(@week.as_played()) }
  claim charges_carry_over(@pins_alone, @rounds, @schedule)
  // No batch is frozen when its maker can't be there, pinned or not, in any round of the replay.
  claim @schedule.keeps_makers_hours(@week) and @pins_alone.keeps_makers_hours(@week)
  claim every round in @rounds { round.schedule.keeps_makers_hours(@week) }
  // A pinned batch is frozen on its day, however it was pinned.
  claim every request: Request {
    if @week.lists(request) and request.batch.pin is some(day) {
      @schedule.runs(request.as_played(), day)
    }
  }
  // Each day of up to ten batches has the least cleaning that everyone's hours allow, and then
  // the earliest end.
  claim @schedule.has_best_orders()
  // Each batch that was entered is either frozen once, or has one note.
  claim every request: Request {
    notes = @left_out.map(note => note.request).count_of(request)
    @schedule.times_frozen(request) + notes == Int(@week.as_played().lists(request))
  }

// Only the week is saved, so this has to give the plan that the week had.
pub fn Plan.new(take week: Week) -> Plan fails PinRefusal {
  claim if succeeds {
    result.week == old week or result.week == (old week).with_pins_first()
  }

  claim if fails PinRefusal(refusal) { refusal.is_true_of((old week).with_pins_first()) }

  if week.as_played() != week and play_as_before(week) is some(plan) { return plan }
  play(PinsPlaced(week, search: :longer))
}

// It's none if the rounds don't put a batch where it's pinned, as in a save that's been edited, or
// that's from when cleaning was shared differently.
fn play_as_before(week: Week) -> Plan? {
  claim if result is some(plan) { plan.week == week }

  plan = play(PinsPlaced(week.as_played(), search: :longer)) catch _ { return none }
  prove identical(plan.week.as_played(), week.as_played())
  are_pins_kept = week.requests().all(request => {
    request.batch.pin is not some(day) or plan.schedule.runs(request.as_played(), day)
  })

  if are_pins_kept { Plan { ..plan, week } } else { none }
}

fn play(pins: PinsPlaced) -> Plan {
  claim result.week == pins.week

  week = pins.week
  rounds = play_rounds(pins.packing, week.requests().filter(request => request.batch.pin is none))
  left_out = rounds.waiting.map(request => explain(request, rounds, week))
  prove left_out.map(note => note.request) == rounds.waiting
  proof rounds.pins_alone.keeping_hours(week)
  proof rounds.schedule.keeping_hours(week)
  prove every round in rounds.played { round.schedule.keeps_makers_hours(week) } by {
    round.schedule.keeping_hours(week)
  }

  Plan {
    week,
    pins_alone: rounds.pins_alone,
    rounds: rounds.played,
    schedule: rounds.schedule,
    left_out,
  }
}

// A change that has been accepted. So its week can be saved before the rounds are played, which
// can take seconds.
pub type Revision =
  | planned(Plan)
  | as_before(Week)  // Its rounds have been played before, perhaps under other names.
  | afresh(PinsPlaced)

pub fn Revision.week(self) -> Week {
  match self {
    :planned(plan) => plan.week
    :as_before(week) => week
    :afresh(pins) => pins.week
  }
}

pub fn Revision.plan(self) -> Plan {
  claim result.week == @week() or result.week == @week().with_pins_first()

  match self {
    :planned(plan) => plan
    :as_before(week) => plan_again(week)
    :afresh(pins) => play(pins)
  }
}

// This is for a week whose pins are known to fit.
pub fn plan_again(week: Week) -> Plan {
  Plan(week) catch _ { panic("a week that was accepted before has been refused") }
}

// Every edit goes through here, since a shorter day or a longer batch can break a pin just as a new
// pin can. All but a new name play the rounds afresh. It only reads the plan, so an edit that's
// refused leaves that intact.
pub fn Plan.accept_edit(self, week: Week) -> Revision fails PinRefusal {
  claim if succeeds {
    result.week() == week or result.week() == week.with_pins_first()
  }

  claim if fails PinRefusal(refusal) { refusal.is_true_of(week.with_pins_first()) }

  if week.without_names() == @week.without_names() { :as_before(week) } else { accept_afresh(week) }
}

pub fn accept_afresh(week: Week) -> Revision fails PinRefusal {
  claim if succeeds { result.week() == week.with_pins_first() }
  claim if fails PinRefusal(refusal) { refusal.is_true_of(week.with_pins_first()) }

  :afresh(PinsPlaced(week))
}

spec fn Plan.is_there_already(self, request: Request, pin: Weekday?) -> Bool {
  day = pin else return request.batch.is_pinned_in_place
  request.batch.pin == day
    or (request.batch.pin is none and @schedule.runs(request.as_played(), day))
}

// What the plan would be if this batch had this pin, or none.
pub fn Plan.with_pin(self, batch_id: Int, pin: Weekday?) -> Plan fails PinRefusal {
  // Pinning a batch where it is, or taking such a pin out, is never refused and moves nothing.
  claim if @week.request(batch_id) is some(request) and @is_there_already(request, pin) {
    succeeds
      and identical(result, Plan { ..self, week: result.week })
      and result.week.as_played() == @week.as_played()
  }

  // The batch gets the pin, and nothing else that was entered changes.
  claim if succeeds and @week.request(batch_id) is some(request) {
    result.week.with_pins_first() == @week.with_pin(request, pin).with_pins_first()
  }

  claim if fails PinRefusal(refusal) {
    @week.request(batch_id) is some(request)
      and refusal.is_true_of(@week.with_pin(request, pin).with_pins_first())
  }

  @accept_pin(batch_id, pin).plan()
}

pub fn Plan.accept_pin(self, batch_id: Int, pin: Weekday?) -> Revision fails PinRefusal {
  request = @week.request(batch_id) else return :planned(self)
  if request.batch.pin == pin { return :planned(self) }
  var week = @week.with_pin(request, pin)
  played = request.as_played()
  stays = played.batch.pin is none and (pin is not some(day) or @schedule.runs(played, day))
  if not stays { return accept_afresh(week) }
  week.makers[request.maker].batches[request.rank].is_pinned_in_place = pin is not none

  prove identical(week.as_played(), @week.as_played())
  :planned(Plan { ..self, week })
}

// The schedule as it stood when this many rounds had been played.
pub fn Plan.after_round(self, count: Int) -> Frozen<Schedule> {
  // So what's proved of the finished plan holds for what's drawn, even with no rounds.
  claim if count >= @rounds.size { result == @schedule }

  if count >= @rounds.size { return @schedule }
  if count <= 0 { @pins_alone } else { @rounds[count - 1].schedule }
}

pub fn plan_without_pins(take week: Week) -> Plan {
  week.unpin_all()
  Plan(week) catch _ { panic("only a pin can be refused") }
}

fn explain(request: Request, rounds: Rounds, week: Week) -> LeftOut {
  claim result.request == request

  turn = rounds.missed_turns.get(request.batch.id) else panic("the last round notes every batch")
  LeftOut { request, turn, near_miss: nearest_fit(request, rounds.packing, week) }
}
