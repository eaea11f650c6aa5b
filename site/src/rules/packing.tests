import ./examples { flavors_by_day, lemon, peanut, pistachio, vanilla, week_of }

// Puts the week's first batches on these days.
fn packed(week: Week, days: [Size]) -> Packing {
  var packing = Packing(week)
  for at, day in days { packing.add(day, week.requests()[at]) }
  packing
}

test "a batch goes where it needs no wash, even if another day is emptier" {
  week = week_of([400, 100], [[(peanut, 30), (pistachio, 30), (pistachio, 30), (pistachio, 31)]])
  packing = packed(week, [0, 1])
  expect packing.days_to_try(week.requests()[2]) == [1, 0]
  expect packing.days_to_try(week.requests()[3]) == [0, 1]
  expect packing.minutes_added(0, week.requests()[3]) == 71
}

test "a swap brings like flavors together, unless they're pinned" {
  var week = week_of([140, 140], [[(peanut, 30), (pistachio, 30), (peanut, 30), (pistachio, 30)]])
  var free = packed(week, [0, 0, 1, 1])
  free.rearrange()
  expect flavors_by_day(free.schedule()).sorted() == ["Peanut Peanut", "Pistachio Pistachio"]

  for at in 0..2 { week.makers[0].batches[at].pin = :monday }
  var pinned = packed(week, [0, 0, 1, 1])
  pinned.rearrange()
  expect flavors_by_day(pinned.schedule()) == ["Peanut Pistachio", "Peanut Pistachio"]
}

test "two short gaps are traded into one that's long enough" {
  week =
    week_of([100, 100], [[(vanilla, 20), (vanilla, 20), (vanilla, 40), (lemon, 40), (lemon, 41)]])
  packing = packed(week, [0, 0, 1])
  expect packing.spare_by_day() == [20, 20]
  fuller = packing.fit_in(week.requests()[3]) else panic("it should fit")
  expect fuller.spare_by_day() == [0, 0]
  expect packing.fit_in(week.requests()[4]) is none
}
