// What a plan holds: each batch once, its times and charges, and each day's order.
import ./examples { ann_and_bo, away, chocolate, lemon, oclock, on_monday, only, vanilla, week_of }
import ./flavor { Flavor }
import ./model
import ./plan_checks {
  batches_on, could_slip_in, expect_times_and_charges, schedules_of, summary, told,
}
import ./random_plans { Wish, crowded_plan, limited_plan, plan_for }
import ./random_weeks { crowded_week }
import ./sequencing { Sequencer }
import ./timetable { Timetable }
import ./week { CleaningTimes, Hours }

// The exact search is proved, but too slow for the planner to use on days this long.
fn minutes_wasted(day: Timetable) -> Int {
  sequencer = Sequencer(day.slots.map(slot => slot.request), day.times)
  best = sequencer.shortest(List.filled_by(day.slots.size, at => at), most_searched: 16)
  day.busy_minutes() - sequencer.length(best)
}

test "with no open days, everything is left out" {
  plan = Plan(week_of([], [[(lemon, 5)]]))
  expect plan.rounds.is_empty() and plan.left_out[0].near_miss is none
}

test "each batch is frozen once, on its pinned day, or else has a true note" (
  wishes: List<Wish>,
  day_lengths: [u8; 3],
) {
  plan = plan_for(wishes, day_lengths)
  for request in plan.week.requests() {
    frozen = plan.schedule.slots().count(slot => slot.request == request)
    expect frozen + plan.left_out.count(note => note.request == request) == 1
    if request.batch.pin is some(day) { expect plan.schedule.find(request.batch.id)?.0 == day }
  }

  for note in plan.left_out {
    expect not plan.schedule.days.any(day => could_slip_in(note.request, day, plan.week))
    could_run_alone =
      plan.week.open_days.any(hours => model.keeps_hours([note.request.batch], hours, plan.week))
    expect (note.near_miss is not none) == could_run_alone
    miss = note.near_miss else continue
    expect miss.needed > miss.spare
    nearest = plan.schedule.days[Int(miss.day)]
    expect miss.spare == nearest.hours.minutes() - nearest.busy_minutes()
  }
}

test "a crowded week is timed and charged as the model says, after every round" (seed: u32) {
  set_time_limit(2m)
  plan = crowded_plan(seed, 14)
  for schedule in schedules_of(plan) { expect_times_and_charges(schedule, plan.week.as_played()) }
}

test "around the makers' hours, every round is timed and charged as the model says" (seed: u32) {
  set_time_limit(3m)
  plan = limited_plan(seed, 6 + Int(seed) % 9)
  for schedule in schedules_of(plan) { expect_times_and_charges(schedule, plan.week.as_played()) }
}

test "a week with extreme hours and cleaning times is timed and charged as the model says" (
  wishes: List<Wish>,
  open_days: List<Hours>,
  times: CleaningTimes,
) {
  var entered = Week { ..plan_for(wishes, []).week, times }
  for hours in open_days { entered.set_hours(hours) }
  expect_times_and_charges(Plan(entered).schedule, entered)
}

test "a wait doesn't replace a rinse" {
  var entered =
    ann_and_bo(on_monday(oclock(10, 0), oclock(12, 0)), on_monday(oclock(8, 0), oclock(9, 0)))
  entered.makers[1].batches[0].flavor = chocolate
  expect summary(entered) == "Chocolate 8:00, Vanilla 10:00; 60 80"
  expect Plan(entered).schedule.slots().map(it => (it.wait, it.cleaning))
    == [(0, :rinse), (60, :wash)]
}

test "a late arrival goes last, unless waiting for her leaves time to save a wash" {
  expect summary(ann_and_bo([], [])) == "Vanilla 8:00, Pistachio 8:40; 60 70"
  expect summary(ann_and_bo(on_monday(oclock(10, 0), oclock(12, 0)), []))
    == "Pistachio 8:00, Vanilla 10:00; 80 90"
  expect summary(ann_and_bo(on_monday(oclock(9, 50), oclock(15, 0)), []))
    == "Vanilla 9:50, Pistachio 10:30; 60 70"
  expect summary(ann_and_bo(on_monday(oclock(9, 51), oclock(15, 0)), []))
    == "Pistachio 8:00, Vanilla 9:51; 80 90"
}

test "a maker who leaves early goes first, and is cleaned up after" {
  expect summary(ann_and_bo([], on_monday(oclock(7, 0), oclock(8, 50))))
    == "Pistachio 8:00, Vanilla 9:30; 80 90"
  expect summary(ann_and_bo([], on_monday(oclock(7, 0), oclock(8, 49)))) == "Vanilla 8:00; 80 0"
}

test "of two orders with the same cleaning, the one that ends earlier is taken" {
  var entered = ann_and_bo(on_monday(oclock(9, 0), oclock(12, 0)), [])
  entered.makers[1].batches[0].flavor = Flavor { ..vanilla, name: "Sweet Cream", color: :white }
  expect summary(entered) == "Sweet Cream 8:00, Vanilla 9:00; 60 70"
}

test "every day of up to ten batches is in its shortest order, whatever was traded" {
  set_time_limit(2m)
  var sizes_seen = Set<Size>()
  for seed in 0..60 {
    plan = crowded_plan(u32(seed), 18)
    for day in Set.of(schedules_of(plan).flat_map(schedule => schedule.days)) {
      if day.slots.size > 10 { continue }
      expect model.is_least_time(batches_on(day), day.busy_minutes(), plan.week.times)
      sizes_seen.add(day.slots.size)
    }
  }

  expect sizes_seen.has(10)
}

test "around the makers' hours, every day of up to ten batches is in its best order" {
  set_time_limit(3m)
  var sizes_seen = Set<Size>()
  for seed in 0..60 {
    plan = limited_plan(u32(seed), 16)
    for day in Set.of(schedules_of(plan).flat_map(schedule => schedule.days)) {
      if day.slots.size > 10 { continue }
      expect model.best_order(batches_on(day), day.hours, plan.week) == batches_on(day)
      sizes_seen.add(day.slots.size)
    }
  }

  expect sizes_seen.has(10)
}

test "a day of up to sixteen batches has no needless cleaning" {
  set_time_limit(4m)
  days = List.filled_by(100, seed => Plan(crowded_week(seed, 16, 1)).schedule.days[0])
  expect days.count(day => day.slots.size > 10) > 50
  expect days.map(minutes_wasted).filter(minutes => minutes > 0) == []
}

test "limits that don't cut into an open day change nothing" (seed: u32) {
  set_time_limit(2m)
  var entered = crowded_week(seed, 12, 1 + Int(seed) % 4)
  before = told(Plan(entered))
  entered.makers[0].limits = Weekday.all.map(day => if entered.hours_on(day) is some(hours) {
    only(day, 0, hours.closes)
  } else {
    away(day)
  })

  expect told(Plan(entered)) == before
}
