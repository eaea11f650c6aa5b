import ../rules/examples {
  ann_and_bo, away, flavors_by_day, lemon, limited, oclock, only, peanut, pistachio, vanilla,
  week_of,
}
import ../rules/week { Week }

fn first_note(week: Week) -> Text { why_left_out(Plan(week).left_out[0], Plan(week)) }

expect first_note(week_of([], [[(lemon, 5)]])) == "The freezer has no open days."

expect first_note(week_of([60, 99], [[(lemon, 60)]]))
  == "With the closing wash it takes 100 minutes, which is longer than any day."

test "a note counts the wash that a batch would add, and says who got the last round" {
  expect first_note(week_of([150], [[(pistachio, 40), (peanut, 20)], [(lemon, 10), (lemon, 10)]]))
    == "The last round went to Bo, who had then used 10 minutes to Ann’s 80. "
      + "This batch needs 20 minutes plus 40 of cleaning, and the nearest fit, Monday, is 10 short."
}

test "a note says so if a maker's own favorite or a pin took the room" {
  var week = week_of([80], [[(lemon, 30), (peanut, 20)]])
  expect first_note(week).starts_with("Ann spent the last round on Lemon, a higher choice.")
  week.makers[0].batches[0].pin = :monday
  expect first_note(week).starts_with("The pins took the room")
}

test "a note says if a maker can't come, or if their hours couldn't hold the batch alone" {
  for limit in [away(:monday), only(:monday, oclock(13, 0), oclock(15, 0))] {
    expect first_note(ann_and_bo([], [limit])) == "Bo can’t come on any open day."
  }

  for limit in [
    only(:monday, oclock(7, 0), oclock(8, 49)),
    only(:monday, oclock(10, 31), oclock(15, 0)),
  ] {
    expect first_note(ann_and_bo([], [limit])) == "Bo’s hours couldn’t hold it, even alone."
  }
}

test "if the nearest day has the minutes, a note names the hours in the way, and gives no shortfall" {
  hour = only(:monday, oclock(8, 0), oclock(9, 0))
  expect first_note(ann_and_bo([hour], [hour]))
    == "The last round went to Ann, who had then used 0 minutes to Bo’s 0. "
      + "The nearest fit, Monday, has the minutes, but Ann’s and Bo’s hours are in the way."
}

// Tuesday is empty, but first it's 5 minutes too short, and then Bo can't come.
test "the nearest fit is among the days where the batch could run alone" {
  for (minutes, absent) in [(85, 1), (240, 2)] {
    two_days = week_of([100, minutes], [[(vanilla, 40)], [(pistachio, 50)]])
    expect first_note(limited(two_days, List.filled(absent, [away(:tuesday)])))
      .ends_with("This batch needs 50 minutes, and the nearest fit, Monday, is 30 short.")
  }
}

// Tuesday is only 20 minutes short, but no rearranging could make room there.
test "in a week without limits, a day that's too short for the batch isn't its nearest fit" {
  entered = week_of([90, 70], [[(vanilla, 40)], [(pistachio, 50)]])
  expect flavors_by_day(Plan(entered).schedule) == ["Vanilla", ""]
  expect first_note(entered)
    .ends_with("This batch needs 50 minutes, and the nearest fit, Monday, is 40 short.")
}

// Ann's hour can't hold two batches, and Bo's 40 minutes split the day so that it can't either.
test "if its own maker's hours are enough to keep a batch out, a note names them" {
  entered = limited(week_of([160], [[(vanilla, 40), (vanilla, 40)], [(vanilla, 40)]]), [
    [only(:monday, oclock(8, 0), oclock(9, 0))],
    [only(:monday, oclock(8, 50), oclock(9, 30))],
  ])
  expect first_note(entered).ends_with("has the minutes, but Ann’s hours are in the way.")
}
