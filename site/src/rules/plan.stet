// A week's plan, with the story of how it came about. `Plan(week)` makes one from nothing but the
// week. To pin a batch or to edit the week, see revising.stet.
import ./nearest_fit { NearMiss, nearest_fit }
import ./pinning { PinsPlaced }
import ./refusals { PinRefusal }
import ./rounds { MissedTurn, Round, Rounds, charges_carry_over, play_rounds }
import ./schedule { Schedule }
import ./week { Request, Week, Weekday }

part revising

// If there's no `near_miss`, no open day could hold the batch even alone.
pub data LeftOut { request: Request, turn: MissedTurn, near_miss: NearMiss? }

// Its rounds, schedules and notes have each batch as it was played. So look in `week` for a pin.
pub type Plan {
  pub readonly week: Week,
  pub readonly pins_alone: Frozen<Schedule>,
  pub readonly rounds: List<Round>,
  pub readonly schedule: Frozen<Schedule>,
  pub readonly left_out: List<LeftOut>,
}
  // So what's proved of a timetable holds for the week that was entered, in the replay too.
  claim @schedule.is_for(@week.as_played()) and @pins_alone.is_for(@week.as_played())
  claim every round in @rounds { round.schedule.is_for(@week.as_played()) }
  claim charges_carry_over(@pins_alone, @rounds, @schedule)
  // No batch is frozen when its maker can't be there, pinned or not, in any round of the replay.
  claim @schedule.keeps_makers_hours(@week) and @pins_alone.keeps_makers_hours(@week)
  claim every round in @rounds { round.schedule.keeps_makers_hours(@week) }
  // A pinned batch is frozen on its day, however it was pinned.
  claim every request: Request {
    if @week.lists(request) and request.batch.pin is some(day) {
      @schedule.runs(request.as_played(), day)
    }
  }
  // Each day of up to ten batches has the least cleaning that everyone's hours allow, and then
  // the earliest end.
  claim @schedule.has_best_orders()
  // Each batch that was entered is either frozen once, or has one note.
  claim every request: Request {
    notes = @left_out.map(note => note.request).count_of(request)
    @schedule.times_frozen(request) + notes == Int(@week.as_played().lists(request))
  }

// Only the week is saved, so this has to give the plan that the week had.
pub fn Plan.new(take week: Week) -> Plan fails PinRefusal {
  claim if succeeds {
    result.week == old week or result.week == (old week).with_pins_first()
  }

  claim if fails PinRefusal(refusal) { refusal.is_true_of((old week).with_pins_first()) }

  if week.as_played() != week and play_then_pin_in_place(week) is some(plan) { return plan }
  play(PinsPlaced(week, search: :longer))
}

// What the manager's pins are compared with.
pub fn plan_without_pins(take week: Week) -> Plan {
  week.unpin_all()
  Plan(week) catch _ { panic("only a pin can be refused") }
}

// The schedule as it stood when this many rounds had been played.
pub fn Plan.after_round(self, count: Int) -> Frozen<Schedule> {
  // So what's proved of the finished plan holds for what's drawn, even with no rounds.
  claim if count >= @rounds.size { result == @schedule }

  if count >= @rounds.size { return @schedule }
  if count <= 0 { @pins_alone } else { @rounds[count - 1].schedule }
}

// Plays the rounds without the pins that came after them. It's none if that doesn't put a batch
// where it's pinned, as in a save that's been edited, or that's from when the rounds were
// different.
fn play_then_pin_in_place(week: Week) -> Plan? {
  claim if result is some(plan) { plan.week == week }

  plan = play(PinsPlaced(week.as_played(), search: :longer)) catch _ { return none }
  prove identical(plan.week.as_played(), week.as_played())
  are_pins_kept = week.requests().all(request => {
    request.batch.pin is not some(day) or plan.schedule.runs(request.as_played(), day)
  })

  if are_pins_kept { Plan { ..plan, week } } else { none }
}

fn play(pins: PinsPlaced) -> Plan {
  claim result.week == pins.week

  week = pins.week
  rounds = play_rounds(pins.packing, week.requests().filter(request => request.batch.pin is none))
  left_out = rounds.waiting.map(request => explain(request, rounds, week))
  prove left_out.map(note => note.request) == rounds.waiting
  proof rounds.pins_alone.keeping_hours(week)
  proof rounds.schedule.keeping_hours(week)
  prove every round in rounds.played { round.schedule.keeps_makers_hours(week) } by {
    round.schedule.keeping_hours(week)
  }

  Plan {
    week,
    pins_alone: rounds.pins_alone,
    rounds: rounds.played,
    schedule: rounds.schedule,
    left_out,
  }
}

fn explain(request: Request, rounds: Rounds, week: Week) -> LeftOut {
  claim result.request == request

  turn = rounds.missed_turns.get(request.batch.id) else panic("the last round notes every batch")
  LeftOut { request, turn, near_miss: nearest_fit(request, rounds.packing, week) }
}
