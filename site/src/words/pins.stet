// Words for what a pin does, or why it's refused.
import ../rules/plan { PinRefusal, Plan }
import ../rules/shifts { Shift, shifts_between }
import ./phrases { in_minutes, listed }

pub fn why_refused(refusal: PinRefusal) -> Text {
  match refusal {
    :closed(day) => "A batch is pinned to {day.label}, so that day has to stay open."
    :overbooked(day, needed, available) => {
      "{day.label}’s pins would need {in_minutes(needed)} with cleaning, and it has {available}."
    }
  }
}

// This reads as "gains Lemon but loses Ube".
pub fn batch_changes(shift: Shift) -> Text {
  var parts = List<Text>()
  for (verb, batches) in [("gains", shift.gained), ("loses", shift.lost)] {
    if not batches.is_empty() {
      parts.push("{verb} {listed(batches.map(it => it.flavor.name))}")
    }
  }

  if parts.is_empty() { "keeps the same batches" } else { parts.join(" but ") }
}

pub fn outcome(before: Plan, after: Plan) -> Text {
  shifts = shifts_between(before, after)
  if shifts.is_empty() { return "Nobody gains or loses." }
  moved = shifts.filter(shift => shift.changes_batches())
  if moved.is_empty() {
    return "Everyone keeps their batches, but the cleaning is shared differently."
  }

  moved.map(shift => "{after.week.makers[shift.maker].name} {batch_changes(shift)}.").join(" ")
}
