import ./examples { away, limited, oclock, only }
import ./plan { Plan }

test "the sample asks for more than fits, so that there's something to settle" {
  expect sample_week().is_consistent()
  expect not Plan(sample_week()).left_out.is_empty()
}

test "the sample has room for Banana, though it takes many moves to make it" {
  plan = Plan(sample_week())
  expect plan.left_out.map(note => note.request.batch.flavor.name)
    == ["Amarena Cherry", "Cookie Dough"]
}

expect Plan(sample_week()).schedule.accounts.map(it => it.total()) == [230, 269, 168, 175, 195, 218]

test "Plain Jane can keep to Thursday, and Sol Sorbet to after 11:00, in every round" {
  janes = sample_week().open_days.filter(it => it.day != :thursday).map(it => away(it.day))
  sols = sample_week().open_days.map(it => only(it.day, oclock(11, 0), oclock(14, 0)))
  plan = Plan(limited(sample_week(), [[], janes, sols]))
  expect plan.week.makers.all(maker => plan.schedule.has(maker.batches[0].id))
  for round in plan.rounds {
    for day in round.schedule.days {
      for slot in day.slots {
        if slot.request.maker == 1 { expect day.hours.day == :thursday }
        if slot.request.maker == 2 {
          expect slot.start >= oclock(11, 0) and day.hours.day != :friday
        }
      }
    }
  }
}
