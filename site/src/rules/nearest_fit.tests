import ./model
import ./plan { Plan }
import ./plan_checks { batches_on, expect_just_these_in_the_way }
import ./random_plans { crowded_plan, limited_plan }
import ./timetable { Timetable }

// How many minutes too short the day would be with this batch, if the makers could come at any
// time.
fn minutes_short(request: Request, day: Timetable) -> Int {
  batches = batches_on(day) + [request.batch]
  var minutes: Int = batches.sum(batch => batch.minutes) + day.times.wash
  while not model.can_run_in(batches, minutes, day.times) { minutes += 1 }
  minutes - day.hours.minutes()
}

fn expect_nearest_fits(plan: Plan) {
  for note in plan.left_out {
    days = plan.schedule.days.filter(
      day => model.keeps_hours([note.request.batch], day.hours, plan.week)
    )
    nearest = days.min_by(day => minutes_short(note.request, day))
    expect note.near_miss?.day == nearest?.hours.day
    (some(miss), some(day)) = (note.near_miss, nearest) else continue
    expect miss.needed - miss.spare == minutes_short(note.request, day)
    expect miss.in_the_way.is_empty() == (miss.needed > miss.spare)
    if miss.in_the_way.is_empty() { continue }
    expect_just_these_in_the_way(
      miss.in_the_way,
      batches_on(day) + [note.request.batch],
      day.hours,
      plan.week,
    )
  }
}

// With so few batches, some days are too short for a long one.
test "each note has the nearest fit, among the days where its batch could run alone" (seed: u32) {
  set_time_limit(2m)
  expect_nearest_fits(crowded_plan(seed, 3 + Int(seed) % 6))
}

test "around the makers' hours, each note has the nearest fit, and what's in its way" (seed: u32) {
  set_time_limit(3m)
  expect_nearest_fits(limited_plan(seed, 8))
}
