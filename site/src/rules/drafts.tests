import ./examples { away, limited, only, pistachio, vanilla, week_of }
import ./merging_weeks { accept_both }

// Monday and Tuesday are open from 8:00 to 12:00, and Ann can come on Monday from 9:00 to 11:00.
fn start() -> Week {
  limited(week_of([240, 240], [[(vanilla, 40)], [(pistachio, 50)]]), [[only(:monday, 540, 660)]])
}

fn after(change: fn(edit Week)) -> Week {
  var entered = start()
  change(edit entered)
  entered
}

fn merged_at_a_save(ours: Week, theirs: Week) -> Week { accept_both(start(), ours, theirs).week() }

fn hours_in_the_form(ours: Week, theirs: Week) -> List<Hours> {
  var draft = HoursDraft(ours)
  draft.follow(HoursDraft(start()), HoursDraft(theirs))
  draft.open_days()
}

fn anns_draft(week: Week) -> MakerDraft { MakerDraft(week.makers[0], week) }

fn limits_in_the_form(ours: Week, theirs: Week) -> List<Limit> {
  var draft = anns_draft(ours)
  draft.follow(anns_draft(start()), anns_draft(theirs))
  draft.limits(theirs.makers[0], theirs)
}

test "a form and a save agree on a day's hours, so long as the other window leaves it open" {
  weeks = [(480, 720), (420, 720), (500, 720), (480, 780), (450, 700)].map(((opens, closes)) => {
    after(it => it.set_hours(Hours { day: :monday, opens, closes }))
  })

  for ours in weeks + [after(it => it.close_day(:monday))] {
    for theirs in weeks {
      expect hours_in_the_form(ours, theirs) == merged_at_a_save(ours, theirs).open_days
    }
  }
}

test "a form and a save agree on a maker's limit for an open day" {
  stretches = [(540, 660), (500, 660), (560, 660), (540, 700), (520, 640)]
  var weeks = stretches.map(((from, until)) => limited(start(), [[only(:monday, from, until)]]))
  weeks += [limited(start(), [[]]), limited(start(), [[away(:monday)]])]
  for ours in weeks {
    for theirs in weeks {
      expect limits_in_the_form(ours, theirs) == merged_at_a_save(ours, theirs).makers[0].limits
    }
  }
}

test "if the other window closes a day, a form drops her entries for it, and a save keeps them" {
  closed = after(it => it.close_day(:monday))
  longer = after(it => it.open_days[0].closes = 780)
  expect hours_in_the_form(longer, closed) == closed.open_days
  expect merged_at_a_save(longer, closed).open_days == longer.open_days

  absent = limited(start(), [[away(:monday)]])
  expect limits_in_the_form(absent, closed) == [only(:monday, 540, 660)]
  expect merged_at_a_save(absent, closed).makers[0].limits == [away(:monday)]
}

test "two ends that cross are a mistake in a form, and a conflict at a save" {
  (ours, theirs) =
    (after(it => it.open_days[0].opens = 600), after(it => it.open_days[0].closes = 600))
  expect hours_in_the_form(ours, theirs) fails Mistake { .. }
  expect merged_at_a_save(ours, theirs) fails merging_weeks.Conflict {}
}
