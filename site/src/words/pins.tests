import ../rules/examples { id_of, lemon, pistachio, vanilla, week_of, with_pin }
import ../rules/week { Weekday }

fn outcome_of(day_lengths: [Int], flavor: Str, day: Weekday) -> Text {
  before = Plan(week_of(day_lengths, [[(lemon, 30)], [(vanilla, 25), (pistachio, 50)]]))
  outcome(before, with_pin(before, id_of(before.week, flavor), day))
}

expect outcome_of([100], "Pistachio", :monday)
  == "Bo gains Pistachio but loses Vanilla. Ann loses Lemon."

expect outcome_of([100], "Lemon", :monday) == "Nobody gains or loses."

// Lemon leaves a wash that it was let off, and has to pay for the one on a day to itself.
expect outcome_of([200, 70], "Lemon", :tuesday)
  == "Everyone keeps their batches. Ann pays 40 minutes more for cleaning."

// These are how many more minutes Ann, Bo, Cy and Di pay. The shifts come in reverse.
fn who_pays_for(changes: [Int]) -> Text {
  shifts = List.filled_by(changes.size, maker => Shift {
    maker,
    freezing: 0,
    cleaning: changes[maker],
    gained: [],
    lost: [],
  })

  who_pays(shifts.reversed(), week_of([], [[], [], [], []]).makers)
}

test who_pays_for {
  [3, -2, 9, -7] => "Di pays 7 minutes less for cleaning, and Cy 9 more"
  [4, -5, -5, 4] => "Bo pays 5 minutes less for cleaning, and Ann 4 more"
  [0, -1, 0, -1] => "Bo pays 1 minute less for cleaning"
  [0, 0, 1, 0]   => "Cy pays 1 minute more for cleaning"
}

expect why_refused(:away(:monday, "Bo", "Pistachio"))
  == "Pistachio can’t be pinned to Monday if Bo can’t come that day."

expect why_refused(:clash(:friday, ["Ann", "Bo"]))
  == "Friday’s pins and their cleaning wouldn’t fit around Ann’s and Bo’s hours."
