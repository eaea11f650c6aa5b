// The note that explains why a batch was left out.
import ../rules/plan { LeftOut, NearMiss }
import ../rules/week { Week }
import ./phrases { in_minutes }

pub fn why_left_out(note: LeftOut, week: Week) -> Text {
  miss = note.near_miss else return "The freezer has no open days."
  freezing = note.request.batch.minutes
  alone = freezing + week.times.wash
  if week.open_days.all(hours => hours.minutes() < alone) {
    return "With the closing wash it takes {in_minutes(alone)}, which is longer than any day."
  }

  "{its_turn(note, week)} {shortfall(miss, freezing)}"
}

fn its_turn(note: LeftOut, week: Week) -> Text {
  (maker, used) = (week.makers[note.request.maker].name, note.turn.used.total())
  opening = "Its turn came in round {note.turn.round}"
  if used == 0 { "{opening}." } else { "{opening}, when {maker} had used {in_minutes(used)}." }
}

fn shortfall(miss: NearMiss, freezing: Int) -> Text {
  cleaning = miss.needed - freezing
  extra = if cleaning > 0 { " plus {cleaning} of cleaning" } else { "" }
  room = if miss.spare == 0 { "is full" } else { "has only {miss.spare} free" }
  "It needs {in_minutes(freezing)}{extra}, and {miss.day.label}, the nearest fit, {room}."
}
