// The note that explains why a batch was left out.
import ../rules/plan { LeftOut, NearMiss, Plan }
import ./phrases { in_minutes }

pub fn why_left_out(note: LeftOut, plan: Plan) -> Text {
  miss = note.near_miss else return "The freezer has no open days."
  freezing = note.request.batch.minutes
  alone = freezing + plan.week.times.wash
  if plan.week.open_days.all(hours => hours.minutes() < alone) {
    return "With the closing wash it takes {in_minutes(alone)}, which is longer than any day."
  }

  "{its_turn(note, plan)} {shortfall(miss, freezing)}"
}

fn its_turn(note: LeftOut, plan: Plan) -> Text {
  if note.turn.round > plan.rounds.size { return how_the_rounds_ended(note.request.maker, plan) }
  (maker, used) = (plan.week.makers[note.request.maker].name, note.turn.used.total())
  "It didn’t fit in round {note.turn.round}, when {maker} had used {in_minutes(used)}."
}

fn how_the_rounds_ended(maker: Size, plan: Plan) -> Text {
  last = plan.rounds.last() else return "The pins took the room before the first round."
  (name, winner) = (plan.week.makers[maker].name, last.winner.maker)
  if winner == maker {
    return "{name} spent the last round on {last.winner.batch.flavor.name}, a higher choice."
  }

  "The last round went to {plan.week.makers[winner].name}, who had then used "
    + "{in_minutes(last.used[winner].total())} to {name}’s {last.used[maker].total()}."
}

fn shortfall(miss: NearMiss, freezing: Int) -> Text {
  (cleaning, short) = (miss.needed - freezing, miss.needed - miss.spare)
  extra = if cleaning > 0 { " plus {cleaning} of cleaning" } else { "" }
  "This batch needs {in_minutes(freezing)}{extra}, and the nearest fit, {miss.day.label}, is {short} short."
}
