import ../rules/examples { lemon, peanut, pistachio, week_of }
import ../rules/week { Week }

fn first_note(week: Week) -> Text { why_left_out(Plan(week).left_out[0], Plan(week)) }

expect first_note(week_of([], [[(lemon, 5)]])) == "The freezer has no open days."

expect first_note(week_of([60, 99], [[(lemon, 60)]]))
  == "With the closing wash it takes 100 minutes, which is longer than any day."

test "a note counts the wash that a batch would add" {
  expect first_note(week_of([120], [[(pistachio, 30)], [(peanut, 20)]]))
    == "It was still waiting at the end. It needs 20 minutes plus 40 of cleaning, "
      + "and the nearest fit, Monday, is 10 short."
}
