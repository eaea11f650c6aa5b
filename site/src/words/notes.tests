import ../rules/examples { lemon, peanut, pistachio, week_of }
import ../rules/week { Week }

fn first_note(week: Week) -> Text { why_left_out(Plan(week).left_out[0], Plan(week)) }

expect first_note(week_of([], [[(lemon, 5)]])) == "The freezer has no open days."

expect first_note(week_of([60, 99], [[(lemon, 60)]]))
  == "With the closing wash it takes 100 minutes, which is longer than any day."

test "a note counts the wash that a batch would add, and says who got the last round" {
  expect first_note(week_of([150], [[(pistachio, 40), (peanut, 20)], [(lemon, 10), (lemon, 10)]]))
    == "The last round went to Bo, who had then used 30 minutes to Ann’s 60. "
      + "This batch needs 20 minutes plus 40 of cleaning, and the nearest fit, Monday, is 10 short."
}

test "a note says so if a maker's own favorite or a pin took the room" {
  var week = week_of([80], [[(lemon, 30), (peanut, 20)]])
  expect first_note(week).starts_with("Ann spent the last round on Lemon, a higher choice.")
  week.makers[0].batches[0].pin = :monday
  expect first_note(week).starts_with("The pins took the room")
}
