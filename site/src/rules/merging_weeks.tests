import ./changes { Change }
import ./examples { away, id_of, limited, only, with_pin }
import ./plan { Plan }
import ./sample { sample_week }
import ../pages { small_week }

fn start() -> Week {
  var entered = limited(small_week(), [[only(:monday, 480, 720)]])
  entered.set_pin(id_of(entered, "Lemon"), :tuesday)
  entered.change_batch(id_of(entered, "Cassis"), batch => batch.minutes = 20)
  entered
}

fn after(change: fn(edit Week)) -> Week {
  var entered = start()
  change(edit entered)
  entered
}

fn both(first: fn(edit Week), second: fn(edit Week)) -> Week {
  merged_week(start(), after(second), after(first))
}

fn expect_both_to_be_kept(first: fn(edit Week), second: fn(edit Week)) {
  var in_turn = after(first)
  second(edit in_turn)
  expect both(first, second) == in_turn
}

test "any two changes give the week that they would in turn, so the later wins a field" {
  for first in Change.all {
    for second in Change.all {
      expect_both_to_be_kept(
        it => first.apply(edit it, :first),
        it => second.apply(edit it, :second),
      )
    }
  }
}

test "a change on top of any run of others gives the week that they would in turn" (
  firsts: List<Change>,
  second: Change,
) {
  expect_both_to_be_kept(
    it => for first in Set.of(firsts) { first.apply(edit it, :first) },
    it => second.apply(edit it, :second),
  )
}

test "each can change one end of a day, of a stretch, or of the cleaning times" {
  expect_both_to_be_kept(it => it.open_days[0].opens = 420, it => it.open_days[0].closes = 780)
  expect_both_to_be_kept(it => it.times.rinse = 5, it => it.times.wash = 50)
  stretches = both(
    it => it.makers[0].limits = [only(:monday, 500, 720), away(:tuesday)],
    it => it.makers[0].limits = [only(:monday, 480, 700)],
  )
  expect stretches.makers[0].limits == [only(:monday, 500, 700), away(:tuesday)]
}

test "a maker who's added first, or a batch that Undo brings back, keeps its place" {
  expect_both_to_be_kept(
    it => _ = it.add_maker("Di"),
    it => {
      id = it.add_maker("Ed")
      it.makers.sort_by(maker => maker.id != id)
    },
  )

  without = after(it => it.remove_batch(id_of(it, "Chocolate")))
  var theirs = copy without
  Change.add_batch.apply(edit theirs, :first)
  expect merged_week(without, start(), theirs).makers[1].batches.map(it => it.flavor.name)
    == ["Vanilla", "Chocolate", "Cassis", "Di"]
}

fn expect_a_conflict(one: fn(edit Week), other: fn(edit Week)) {
  expect both(one, other) fails Conflict {}
  expect both(other, one) fails Conflict {}
}

test "a change to what the other removes or replaces is a conflict" {
  for change in [Change.add_allergen, Change.add_batch, Change.reorder] {
    expect_a_conflict(it => change.apply(edit it, :first), it => it.remove_maker(it.makers[1].id))
  }

  expect_a_conflict(it => it.makers[0].batches[0].minutes = 9, it => it.remove_all_batches())
  expect_a_conflict(it => it.makers[0].batches[0].minutes = 9, it => it = sample_week())
}

test "two changes that a form would refuse together are a conflict" {
  expect_a_conflict(it => _ = it.add_maker("Di"), it => it.makers[0].name = "DI")
  expect_a_conflict(it => it.times.rinse = 30, it => it.times.wash = 20)
  expect_a_conflict(it => it.open_days[0].opens = 600, it => it.open_days[0].closes = 600)
  expect_a_conflict(
    it => it.makers[0].limits = [only(:monday, 600, 720)],
    it => it.makers[0].limits = [only(:monday, 480, 600)],
  )
}

fn in_place(plan: Plan, flavor: Str) -> Plan {
  id = id_of(plan.week, flavor)
  with_pin(plan, id, plan.schedule.find(id)?.0)
}

test "a pin in place stays so beside another, or beside a new name, but not beside an edit" {
  was = Plan(start())
  pinned = in_place(was, "Peanut")
  expect accept_both(was.week, in_place(was, "Vanilla").week, pinned.week).plan()
    == in_place(pinned, "Vanilla")

  renamed = after(it => it.makers[0].name = "Annie")
  expected = in_place(Plan(renamed), "Peanut")
  expect accept_both(was.week, renamed, pinned.week).plan() == expected
  expect accept_both(was.week, pinned.week, renamed).plan() == expected

  edited = after(it => it.times.rinse = 9)
  afresh = Plan(Week { ..pinned.week.with_pins_first(), times: edited.times })
  expect accept_both(was.week, edited, pinned.week).plan() == afresh
  expect accept_both(was.week, pinned.week, edited).plan() == afresh
}

test "two changes that together break a pin are refused" {
  pinned = in_place(Plan(start()), "Peanut").week
  absent = after(it => it.makers[2].limits = [away(:monday)])
  expect accept_both(start(), pinned, absent) fails PinRefusal.away(:monday, "Cy", "Peanut")
  expect accept_both(start(), absent, pinned) fails PinRefusal.away(:monday, "Cy", "Peanut")
}
