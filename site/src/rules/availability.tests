import ./examples { ann_and_bo, away, oclock, only }

const monday = Hours { day: :monday, opens: 8 * 60, closes: 12 * 60 }

test "only the part of a stretch within the freezer's hours counts" {
  early = Availability([only(:monday, oclock(7, 0), oclock(8, 50))], monday)
  expect early == Availability { from: oclock(8, 0), until: oclock(8, 50) }
    and early.cuts_into(monday)
  expect not Availability([only(:monday, oclock(8, 0), oclock(15, 0))], monday).cuts_into(monday)
  expect not Availability([away(:tuesday)], monday).cuts_into(monday)
}

test "a maker can't come if no part of their stretch is within the freezer's hours" {
  expect Availability([away(:monday)], monday).is_empty()
  expect Availability([only(:monday, oclock(7, 0), oclock(8, 0))], monday).is_empty()
  expect Availability([only(:monday, oclock(12, 0), oclock(15, 0))], monday).is_empty()
  expect not Availability([only(:monday, oclock(11, 59), oclock(15, 0))], monday).is_empty()
}

fn can_run_pistachio(from: ClockTime, until: ClockTime) -> Bool {
  entered = ann_and_bo([], [only(:monday, from, until)])
  can_run_alone(entered.requests()[1], monday, entered)
}

test "a batch may touch either end of its maker's hours, if there's time for the closing wash" {
  expect can_run_pistachio(oclock(7, 0), oclock(8, 50))
  expect not can_run_pistachio(oclock(7, 0), oclock(8, 49))
  expect can_run_pistachio(oclock(10, 30), oclock(11, 20))
  expect not can_run_pistachio(oclock(10, 31), oclock(15, 0))
}
