// A plan changes in two steps. `accept_pin` or `accept_edit` judges the change, and only reads the
// plan, so a refusal leaves that intact. `Revision.plan` then plays the rounds, which can take
// seconds, so the page saves the week in between.
part of plan

// A week whose pins are known to fit, and how to get its plan.
pub type Revision =
  | planned(Plan)    // Nothing has to move.
  | as_before(Week)  // Its rounds have been played before, perhaps under other names.
  | afresh(PinsPlaced)

pub fn Revision.week(self) -> Week {
  match self {
    :planned(plan) => plan.week
    :as_before(week) => week
    :afresh(pins) => pins.week
  }
}

pub fn Revision.plan(self) -> Plan {
  claim result.week == @week() or result.week == @week().with_pins_first()

  // So what's proved of an accepted pin holds for the plan that's drawn.
  claim result.week.with_pins_first() == @week().with_pins_first()
  claim if self is :planned(plan) { identical(result, plan) }

  match self {
    :planned(plan) => plan
    :as_before(week) => Plan(week) catch _ {
      panic("a week that was accepted before has been refused")
    }
    :afresh(pins) => play(pins)
  }
}

// Every edit goes through here, since a shorter day or a longer batch can break a pin just as a new
// pin can. All but a new name play the rounds afresh.
pub fn Plan.accept_edit(self, week: Week) -> Revision fails PinRefusal {
  claim if succeeds {
    result.week() == week or result.week() == week.with_pins_first()
  }

  claim if fails PinRefusal(refusal) { refusal.is_true_of(week.with_pins_first()) }

  if week.without_names() == @week.without_names() { return :as_before(week) }
  :afresh(PinsPlaced(week))
}

spec fn Plan.is_there_already(self, request: Request, pin: Weekday?) -> Bool {
  day = pin else return request.batch.is_pinned_in_place
  request.batch.pin == day
    or (request.batch.pin is none and @schedule.runs(request.as_played(), day))
}

// Gives the batch this pin, or none. A real pin and its preview both go through here.
pub fn Plan.accept_pin(self, batch_id: Int, pin: Weekday?) -> Revision fails PinRefusal {
  // Pinning a batch where it is, or taking such a pin out, is never refused and moves nothing.
  claim if @week.request(batch_id) is some(request) and @is_there_already(request, pin) {
    succeeds
      and result is :planned(plan)
      and identical(plan, Plan { ..self, week: plan.week })
      and plan.week.as_played() == @week.as_played()
  }

  // The batch gets the pin, and nothing else that was entered changes.
  claim if succeeds and @week.request(batch_id) is some(request) {
    result.week().with_pins_first() == @week.with_pin(request, pin).with_pins_first()
  }

  claim if fails PinRefusal(refusal) {
    @week.request(batch_id) is some(request)
      and refusal.is_true_of(@week.with_pin(request, pin).with_pins_first())
  }

  request = @week.request(batch_id) else return :planned(self)
  if request.batch.pin == pin { return :planned(self) }
  var week = @week.with_pin(request, pin)
  played = request.as_played()
  stays = played.batch.pin is none and (pin is not some(day) or @schedule.runs(played, day))
  if not stays { return :afresh(PinsPlaced(week)) }
  week.makers[request.maker].batches[request.rank].is_pinned_in_place = pin is not none

  prove identical(week.as_played(), @week.as_played())
  :planned(Plan { ..self, week })
}
