// The note that explains why a batch was left out.
import ../rules/plan { LeftOut, NearMiss, Plan }
import ./phrases { in_minutes }

pub fn why_left_out(note: LeftOut, plan: Plan) -> Text {
  miss = note.near_miss else return "The freezer has no open days."
  freezing = note.request.batch.minutes
  alone = freezing + plan.week.times.wash
  if plan.week.open_days.all(hours => hours.minutes() < alone) {
    return "With the closing wash it takes {in_minutes(alone)}, which is longer than any day."
  }

  "{its_turn(note, plan)} {shortfall(miss, freezing)}"
}

fn its_turn(note: LeftOut, plan: Plan) -> Text {
  (maker, used) = (plan.week.makers[note.request.maker].name, note.turn.used.total())
  opening = if note.turn.round > plan.rounds.size {
    "It was still waiting at the end"
  } else {
    "Its turn came in round {note.turn.round}"
  }

  if used == 0 { "{opening}." } else { "{opening}, when {maker} had used {in_minutes(used)}." }
}

fn shortfall(miss: NearMiss, freezing: Int) -> Text {
  (cleaning, short) = (miss.needed - freezing, miss.needed - miss.spare)
  extra = if cleaning > 0 { " plus {cleaning} of cleaning" } else { "" }
  "It needs {in_minutes(freezing)}{extra}, and the nearest fit, {miss.day.label}, is {short} short."
}
