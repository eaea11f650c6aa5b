import ./examples { id_of, lemon, peanut, vanilla, week_of }

test "a request knows its maker and its rank, after others have gone" {
  var week = week_of([], [[(peanut, 10)], [(lemon, 20), (vanilla, 30)]])
  expect week.requests().map(it => (it.maker, it.rank)) == [(0, 0), (1, 0), (1, 1)]
  week.remove_maker(week.makers[0].id)
  week.remove_batch(id_of(week, "Lemon"))
  expect week.requests().map(it => (it.maker, it.rank, it.batch.minutes)) == [(0, 0, 30)]
}

test "a pin goes on just one batch" {
  var week = week_of([], [[(peanut, 10)], [(lemon, 20), (vanilla, 30)]])
  week.set_pin(id_of(week, "Lemon"), :friday)
  expect week.pinned().map(it => it.batch.flavor) == [lemon]
  week.unpin_all()
  expect week.pinned().is_empty()
}

test "each day has one set of hours, in the order of the week" (entered: List<Hours>) {
  var week = Week {}
  for hours in entered { week.set_hours(hours) }
  latest = Weekday.all.filter_map(day => entered.last_where(hours => hours.day == day))
  expect week.open_days == latest
}

test "a week that repeats an id is inconsistent" {
  var week = week_of([60], [[(peanut, 10), (lemon, 20)]])
  expect week.is_consistent()
  week.makers[0].batches[1].id = week.makers[0].batches[0].id
  expect not week.is_consistent()
}
