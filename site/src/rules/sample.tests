import ./examples { away, limited, oclock, only, vanilla }
import ./plan { Plan }
import ./week { Limit, Weekday }

test "the sample asks for more than fits, so that there's something to settle" {
  expect sample_week().is_consistent()
  expect not Plan(sample_week()).left_out.is_empty()
}

test "the sample has room for Banana, though it takes many moves to make it" {
  plan = Plan(sample_week())
  expect plan.left_out.map(note => note.request.batch.flavor.name)
    == ["Amarena Cherry", "Cookie Dough"]
}

expect Plan(sample_week()).schedule.accounts.map(it => it.total()) == [230, 269, 168, 175, 195, 218]

test "Plain Jane can keep to Thursday, and Sol Sorbet to after 11:00, in every round" {
  janes = sample_week().open_days.filter(it => it.day != :thursday).map(it => away(it.day))
  sols = sample_week().open_days.map(it => only(it.day, oclock(11, 0), oclock(14, 0)))
  plan = Plan(limited(sample_week(), [[], janes, sols]))
  expect plan.week.makers.all(maker => plan.schedule.has(maker.batches[0].id))
  for round in plan.rounds {
    for day in round.schedule.days {
      for slot in day.slots {
        if slot.request.maker == 1 { expect day.hours.day == :thursday }
        if slot.request.maker == 2 {
          expect slot.start >= oclock(11, 0) and day.hours.day != :friday
        }
      }
    }
  }
}

fn sample_with_dee(limit_on: fn(Weekday) -> Limit?, batches: Size, minutes: Minutes) -> Week {
  var entered = sample_week()
  dee = entered.add_maker("Dee")
  entered.makers[6].limits = entered.open_days.filter_map(hours => limit_on(hours.day))
  for _ in 0..batches { entered.add_batch(dee, vanilla, minutes) }
  entered
}

fn expect_the_samples_plan(entered: Week) {
  (plan, sample) = (Plan(entered), Plan(sample_week()))
  expect plan.schedule.slots().map(slot => (slot.request.batch.id, slot.start))
    == sample.schedule.slots().map(slot => (slot.request.batch.id, slot.start))
  expect plan.schedule.accounts[..6].map(it => it.total()) == [230, 269, 168, 175, 195, 218]
}

test "a maker who's away all week costs nobody a batch" {
  expect_the_samples_plan(sample_with_dee(day => away(day), each(1, 2, 3), 40))
}

test "a maker whose hours are too short, or whose batches are too long, costs nobody a batch" {
  expect_the_samples_plan(sample_with_dee(day => only(day, oclock(8, 0), oclock(8, 30)), 2, 40))
  expect_the_samples_plan(sample_with_dee(_ => none, 2, 400))
}

test "Plain Jane's first two choices cost nobody a batch if they're too long for any day" {
  var entered = sample_week()
  for _ in 0..2 { entered.add_batch(entered.makers[1].id, vanilla, 400) }
  entered.makers[1].batches.sort_by(batch => batch.minutes != 400)
  expect_the_samples_plan(entered)
}
