import ./examples { chocolate, id_of, pistachio, vanilla, week_of, with_pin }

test "a pin's gain is someone's loss" {
  before = Plan(week_of([100], [[(chocolate, 30)], [(vanilla, 25), (pistachio, 50)], []]))
  shifts = shifts_between(before, with_pin(before, id_of(before.week, "Pistachio"), :monday))
  expect shifts.map(it => (it.maker, it.freezing, it.cleaning)) == [(1, 25, 20), (0, -30, -20)]
  expect shifts.map(it => it.gained.map(batch => batch.flavor)) == [[pistachio], []]
  expect shifts.map(it => it.lost.map(batch => batch.flavor)) == [[vanilla], [chocolate]]
  expect shifts_between(before, before).is_empty()
}
