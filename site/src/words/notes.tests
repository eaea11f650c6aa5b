import ../rules/examples { lemon, peanut, pistachio, week_of }

fn first_note(week: Week) -> Text { why_left_out(plan.Plan(week).left_out[0], week) }

expect first_note(week_of([], [[(lemon, 5)]])) == "The freezer has no open days."

expect first_note(week_of([60, 99], [[(lemon, 60)]]))
  == "With the closing wash it takes 100 minutes, which is longer than any day."

test "a note counts the wash that a batch would add" {
  expect first_note(week_of([120], [[(pistachio, 30)], [(peanut, 20)]]))
    == "Its turn came in round 2. It needs 20 minutes plus 40 of cleaning, "
      + "and Monday, the nearest fit, has only 50 free."
}
