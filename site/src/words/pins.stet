// Words for what a pin does, or why it's refused.
import ../rules/plan { Plan }
import ../rules/refusals { PinRefusal }
import ../rules/shifts { Shift, shifts_between }
import ../rules/week { Maker }
import ./phrases { in_minutes, listed, whose }

pub fn why_refused(refusal: PinRefusal) -> Text {
  match refusal {
    :closed(day) => "A batch is pinned to {day.label}, so that day has to stay open."
    :overbooked(day, needed, available) => {
      "{day.label}’s pins would need {in_minutes(needed)} with cleaning, and it has {available}."
    }
    :away(day, maker, flavor) =>
      "{flavor} can’t be pinned to {day.label} if {maker} can’t come that day."
    :clash(day, makers) =>
      "{day.label}’s pins and their cleaning wouldn’t fit around {whose(makers)} hours."
  }
}

// This reads as "gains Lemon but loses Ube".
pub fn batch_changes(shift: Shift) -> Text {
  var parts = List<Text>()
  for (verb, batches) in [("gains", shift.gained), ("loses", shift.lost)] {
    if not batches.is_empty() {
      parts.push("{verb} {listed(batches.map(it => it.flavor.name))}")
    }
  }

  if parts.is_empty() { "keeps the same batches" } else { parts.join(" but ") }
}

pub fn outcome(before: Plan, after: Plan) -> Text {
  shifts = shifts_between(before, after)
  if shifts.is_empty() { return "Nobody gains or loses." }
  moved = shifts.filter(shift => shift.changes_batches())
  if moved.is_empty() {
    return "Everyone keeps their batches. {who_pays(shifts, after.week.makers)}."
  }

  moved.map(shift => "{after.week.makers[shift.maker].name} {batch_changes(shift)}.").join(" ")
}

// Names the maker whose cleaning falls most, and the one whose cleaning rises most.
fn who_pays(shifts: [Shift], makers: [Maker]) -> Text {
  var halves = List<Text>()
  for (sign, way) in [(-1, "less"), (1, "more")] {
    shift = shifts.min_by(it => (-sign * it.cleaning, it.maker)) else continue
    (name, minutes) = (makers[shift.maker].name, sign * shift.cleaning)
    if minutes <= 0 { continue }
    halves.push(
      if halves.is_empty() {
        "{name} pays {in_minutes(minutes)} {way} for cleaning"
      } else {
        "{name} {minutes} {way}"
      }
    )
  }

  halves.join(", and ")
}
