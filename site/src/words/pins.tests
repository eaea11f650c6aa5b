import ../rules/examples { id_of, lemon, pistachio, vanilla, week_of }
import ../rules/week { Weekday }

fn outcome_of(day_lengths: [Int], flavor: Str, day: Weekday) -> Text {
  before = Plan(week_of(day_lengths, [[(lemon, 30)], [(vanilla, 25), (pistachio, 50)]]))
  outcome(before, before.with_pin(id_of(before.week, flavor), day))
}

expect outcome_of([100], "Pistachio", :monday)
  == "Bo gains Pistachio but loses Vanilla. Ann loses Lemon."

expect outcome_of([100], "Lemon", :monday) == "Nobody gains or loses."
expect outcome_of([200, 70], "Lemon", :tuesday).starts_with("Everyone keeps their batches")
