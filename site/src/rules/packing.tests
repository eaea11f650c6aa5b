// Which day a batch goes on, and whether room is found for it.
import ./examples {
  away, chocolate, flavors_by_day, lemon, limited, peanut, pistachio, vanilla, week_of,
}
import ./flavor { Flavor }
import ./model
import ./plan { Plan }
import ./plan_checks { batches_on, winners }
import ./random_plans { crowded_plan, limited_plan }
import ./random_weeks { crowded_week, fitted_around, made_to_measure }

// Puts the week's first batches on these days.
fn packed(week: Week, days: [Size]) -> Packing {
  var packing = Packing(week)
  for at, day in days { packing.add(day, week.requests()[at]) }
  packing
}

// Whether a batch was left out that some arrangement could hold, beside all that were frozen.
fn has_missed_room(plan: Plan) -> Bool {
  frozen = plan.schedule.days.flat_map(batches_on)
  plan.left_out.any(note => model.can_fit(frozen + [note.request.batch], plan.week))
}

test "a batch goes where it needs no wash, even if another day is emptier" {
  week = week_of([400, 100], [[(peanut, 30), (pistachio, 30), (pistachio, 30), (pistachio, 31)]])
  packing = packed(week, [0, 1])
  expect packing.days_to_try(week.requests()[2]) == [1, 0]
  expect packing.days_to_try(week.requests()[3]) == [0, 1]
  expect packing.minutes_added(0, week.requests()[3]) == 71
}

test "a swap brings like flavors together, unless they're pinned" {
  var week = week_of([140, 140], [[(peanut, 30), (pistachio, 30), (peanut, 30), (pistachio, 30)]])
  var free = packed(week, [0, 0, 1, 1])
  free.rearrange()
  expect flavors_by_day(free.schedule()).sorted() == ["Peanut Peanut", "Pistachio Pistachio"]

  for at in 0..2 { week.makers[0].batches[at].pin = :monday }
  var pinned = packed(week, [0, 0, 1, 1])
  pinned.rearrange()
  expect flavors_by_day(pinned.schedule()) == ["Peanut Pistachio", "Peanut Pistachio"]
}

test "two short gaps are traded into one that's long enough" {
  week =
    week_of([100, 100], [[(vanilla, 20), (vanilla, 20), (vanilla, 40), (lemon, 40), (lemon, 41)]])
  packing = packed(week, [0, 0, 1])
  expect packing.spare_by_day() == [20, 20]
  fuller = packing.fit_in(week.requests()[3]) else panic("it should fit")
  expect fuller.spare_by_day() == [0, 0]
  expect packing.fit_in(week.requests()[4]) is none
}

test "another batch moves to make room for the maker whose turn it is" {
  plan = Plan(
    week_of(
      [240, 80],
      [[(pistachio, 50), (lemon, 30)], [(vanilla, 40), (chocolate, 45)], [(peanut, 45)]],
    )
  )
  expect winners(plan) == "Ann Bo Cy Bo"
  expect flavors_by_day(plan.schedule)[1] == "Vanilla"
}

test "an earlier batch moves to the day that the next maker can't come" {
  two_days = week_of([90, 90], [[(vanilla, 40)], [(pistachio, 50)]])
  expect flavors_by_day(Plan(limited(two_days, [[], [away(:tuesday)]])).schedule)
    == ["Pistachio", "Vanilla"]
  expect flavors_by_day(Plan(limited(two_days, [[], [away(:monday)]])).schedule)
    == ["Vanilla", "Pistachio"]
}

test "room is found that no one move or swap would make" {
  mint = Flavor { name: "Mint", color: :mint, allergens: ["milk"] }
  banana = Flavor { name: "Banana", color: :yellow, allergens: ["milk"] }
  ube = Flavor { name: "Ube", color: :purple, allergens: ["milk"] }
  rhubarb = Flavor { name: "Rhubarb", color: :pink, allergens: ["milk", "egg"] }
  brownie = Flavor { name: "Brownie", color: :brown, allergens: ["milk", "egg", "wheat"] }
  plan = Plan(
    week_of([180, 120], [[(mint, 30), (banana, 30)], [(ube, 40), (rhubarb, 60), (brownie, 35)]])
  )
  expect plan.left_out.is_empty()
  expect plan.schedule.days.map(day => day.busy_minutes()) == [180, 105]
}

test "room is found even if it takes saving a cleaning to have enough spare minutes" {
  (mint, red) = (Flavor { ..lemon, color: :mint }, Flavor { ..lemon, color: :red })
  custard = Flavor { ..mint, allergens: ["egg"] }
  flavors = [mint, red, custard, mint, mint, red, lemon, mint, red, lemon]
  var entered = week_of([60, 68, 134], [flavors.map(flavor => (flavor, 7))])
  entered.makers[0].batches[5].minutes = 70
  expect Plan(entered).left_out.is_empty()
}

test "a week of up to ten batches leaves out only what no arrangement could hold" {
  set_time_limit(2m)
  for seed in 0..300 {
    expect not has_missed_room(crowded_plan(u32(seed), 10 - seed % 4))
  }
}

test "a crowded week of thirteen batches leaves out only what no arrangement could hold" {
  set_time_limit(4m)
  seeds = List.filled_by(100, seed => u32(seed))
  expect seeds.count(seed => has_missed_room(crowded_plan(seed, 13))) == 0
}

test "around the makers' hours, a week of thirteen leaves out only what no arrangement could hold" {
  set_time_limit(6m)
  seeds = List.filled_by(100, seed => u32(seed))
  expect seeds.count(seed => has_missed_room(limited_plan(seed, 13))) == 0
}

// The search has to stop somewhere. This counts what that costs, so that it can't grow unnoticed.
test "of 150 weeks of 18 to 30 batches that fit to the minute, just one has a batch left out" {
  set_time_limit(4m)
  weeks = List.filled_by(150, seed => made_to_measure(seed / 3, 3 + seed % 3))
  expect weeks.count(entered => not Plan(entered).left_out.is_empty()) == 1
}

// This counts what the search misses around the makers' hours, so that it can't grow unnoticed.
test "of 30 weeks that only just fit their makers' hours, six have a batch left out" {
  set_time_limit(4m)
  weeks = List.filled_by(30, seed => fitted_around(crowded_week(seed, 25, 2 + seed % 3), 10))
  expect weeks.count(entered => not Plan(entered).left_out.is_empty()) == 6
}
