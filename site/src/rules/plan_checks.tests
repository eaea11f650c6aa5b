// Ways to read a plan, and to check it against model.tests, that several files of tests share.
import ./model
import ./plan { Plan }
import ./schedule { Schedule }
import ./timetable { Timetable }
import ./week { Batch, Hours, Request, Week }

pub fn winners(plan: Plan) -> Text {
  plan.rounds.map(round => plan.week.makers[round.winner.maker].name).join(" ")
}

// When each batch starts, and then what each maker is charged.
pub fn summary(entered: Week) -> Text {
  schedule = Plan(entered).schedule
  starts = schedule.slots()
    .map(slot => "{slot.flavor().name} {slot.start / 60}:{(slot.start % 60).zero_pad(2)}")
  "{starts.join(", ")}; {schedule.accounts.map(account => "{account.total()}").join(" ")}"
}

pub fn batches_on(day: Timetable) -> List<Batch> { day.slots.map(slot => slot.request.batch) }

pub fn frozen_ids(schedule: Schedule) -> List<Int> {
  schedule.slots().map(it => it.request.batch.id)
}

// Every schedule that the page can show, including those in the replay.
pub fn schedules_of(plan: Plan) -> List<Frozen<Schedule>> {
  List.filled_by(plan.rounds.size + 1, count => plan.after_round(count)) + [plan.schedule]
}

// All that the page tells of a plan, but for its names and pins.
pub fn told(plan: Plan) -> List<Text> {
  var facts = List<Text>()
  for schedule in schedules_of(plan) {
    for day in schedule.days {
      for slot in day.slots {
        facts.push("{slot.request.batch.id} on {day.hours.day.name} at {slot.start}")
        facts += slot.shares.map(share => "{share.batch_id} pays {share.minutes}")
      }
    }

    facts += schedule.accounts.map(account => "{account.freezing} + {account.cleaning}")
  }

  facts += plan.rounds.map(round => "{round.winner.batch.id} wins")
  for note in plan.left_out {
    facts.push("{note.request.batch.id} misses round {note.turn.round} at {note.turn.used.total()}")
    if note.near_miss is some(miss) { facts.push("{miss.day.name}: {miss.needed} > {miss.spare}") }
  }

  facts
}

pub fn could_slip_in(request: Request, day: Timetable, entered: Week) -> Bool {
  order = batches_on(day)
  tries = List.filled_by(order.size + 1, at => order[..at] + [request.batch] + order[at..])
  tries.any(longer => model.keeps_hours(longer, day.hours, entered))
}

// Takes just the order of each day from the schedule, and works out the rest from the week.
pub fn expect_times_and_charges(schedule: Schedule, entered: Week) {
  var charged = Map<Int, Int>()
  expect schedule.days.map(day => day.hours) == entered.open_days
  for day in schedule.days {
    order = day.slots.map(slot => entered.makers[slot.request.maker].batches[slot.request.rank])
    expect batches_on(day) == order
    bills = model.bills(order, entered.times)
    var clock: Int = day.hours.opens
    for at, slot in day.slots {
      cleaning = model.cleaning_after(order[at].flavor, order.get(at + 1)?.flavor)
      start = model.first_start(order[at], clock, day.hours, entered)
      expect (some(slot.start), slot.wait, slot.cleaning) == (start, slot.start - clock, cleaning)
      expect slot.shares.map(share => (share.batch_id, share.minutes)) == bills[at]
      clock = slot.start + order[at].minutes + model.minutes_of(cleaning, entered.times)
      charged.get_or_insert(order[at].id, 0) += order[at].minutes
      for (id, minutes) in bills[at] { charged.get_or_insert(id, 0) += minutes }
    }

    expect clock <= day.hours.closes
  }

  expect schedule.accounts.map(account => account.total())
    == entered.makers.map(maker => maker.batches.sum(batch => charged.get(batch.id) else 0))
}

// Their hours are enough to keep the batches off the day, and wouldn't be without any one of them.
pub fn expect_just_these_in_the_way(names: [Text], batches: [Batch], hours: Hours, entered: Week) {
  expect not names.is_empty()
  expect not model.can_run_on(batches, hours, with_limits_of_only(names, entered))
  for name in names {
    expect model.can_run_on(
      batches,
      hours,
      with_limits_of_only(names.filter(it => it != name), entered),
    )
  }
}

fn with_limits_of_only(names: [Text], take entered: Week) -> Week {
  for edit maker in entered.makers {
    if not names.has(maker.name) { maker.limits.clear() }
  }

  entered
}
