import ./examples { flavors_by_day, lemon, peanut, pistachio, vanilla, week_of }

fn winners(plan: Plan) -> Text {
  plan.rounds.map(round => plan.week.makers[round.winner.maker].name).join(" ")
}

test "a maker with short batches gets more turns, and a tie goes to whoever is listed first" {
  plan = Plan(week_of([600], [List.filled(2, (vanilla, 60)), List.filled(4, (vanilla, 20))]))
  expect winners(plan) == "Ann Bo Bo Bo Ann Bo"
  expect plan.left_out.is_empty()
}

test "a wash counts against the maker who caused it" {
  // Each has frozen 20 minutes after three rounds. Ann also owes a whole wash, and the others half.
  wishes = [pistachio, peanut, peanut].map(flavor => List.filled(3, (flavor, week.Minutes(20))))
  plan = Plan(week_of([180], wishes))
  expect plan.rounds[3].used.map(account => account.total()) == [60, 40, 40]
  expect winners(plan) == "Ann Bo Cy Bo Cy"
}

test "a favorite that doesn't fit gives way to the next choice, and gets a note" {
  plan = Plan(week_of([120], [[(pistachio, 30)], [(peanut, 20), (vanilla, 45), (lemon, 10)]]))
  expect flavors_by_day(plan.schedule) == ["Vanilla Pistachio"]
  expect plan.left_out.map(note => note.request.batch.flavor) == [peanut, lemon]
  expect plan.left_out.map(note => (note.turn.round, note.turn.used.total())) == [(2, 0), (3, 65)]
  expect plan.left_out[0].near_miss == NearMiss { day: :monday, needed: 60, spare: 5 }
}

test "with no open days, everything is left out" {
  plan = Plan(week_of([], [[(lemon, 5)]]))
  expect plan.rounds.is_empty() and plan.left_out[0].near_miss is none
}
