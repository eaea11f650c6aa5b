// The note that explains why a batch was left out.
import ../rules/nearest_fit { NearMiss }
import ../rules/plan { LeftOut, Plan }
import ../rules/week { Week }
import ../rules/availability { Availability }
import ./phrases { in_minutes, whose }

type Obstacle =
  | no_open_days
  | maker_away
  | longer_than_any_day(minutes: Int)
  | own_hours
  | hours_in_the_way(NearMiss)
  | too_few_minutes(NearMiss)

fn obstacle_to(note: LeftOut, week: Week) -> Obstacle {
  if week.open_days.is_empty() { return :no_open_days }
  if week.open_days.all(hours => Availability(note.request.limits, hours).is_empty()) {
    return :maker_away
  }

  alone = note.request.batch.minutes + week.times.wash
  if week.open_days.all(hours => hours.minutes() < alone) { return :longer_than_any_day(alone) }
  miss = note.near_miss else return :own_hours
  if miss.in_the_way.is_empty() { :too_few_minutes(miss) } else { :hours_in_the_way(miss) }
}

pub fn blames_makers_hours(note: LeftOut, week: Week) -> Bool {
  obstacle_to(note, week) is :maker_away | :own_hours | :hours_in_the_way(_)
}

pub fn why_left_out(note: LeftOut, plan: Plan) -> Text {
  name = plan.week.makers[note.request.maker].name
  match obstacle_to(note, plan.week) {
    :no_open_days => "The freezer has no open days."
    :maker_away => "{name} can’t come on any open day."
    :longer_than_any_day(minutes) => {
      "With the closing wash it takes {in_minutes(minutes)}, which is longer than any day."
    }
    :own_hours => "{name}’s hours couldn’t hold it, even alone."
    :hours_in_the_way(miss) => {
      "{its_turn(note, plan)} The nearest fit, {miss.day.label}, has the minutes, "
        + "but {whose(miss.in_the_way)} hours are in the way."
    }
    :too_few_minutes(miss) => "{its_turn(note, plan)} {shortfall(miss, note.request.batch.minutes)}"
  }
}

fn its_turn(note: LeftOut, plan: Plan) -> Text {
  if note.turn.round > plan.rounds.size { return how_the_rounds_ended(note.request.maker, plan) }
  (maker, used) = (plan.week.makers[note.request.maker].name, note.turn.used.total())
  "It didn’t fit in round {note.turn.round}, when {maker} had used {in_minutes(used)}."
}

fn how_the_rounds_ended(maker: Size, plan: Plan) -> Text {
  last = plan.rounds.last() else return "The pins took the room before the first round."
  (name, winner) = (plan.week.makers[maker].name, last.winner.maker)
  if winner == maker {
    return "{name} spent the last round on {last.winner.batch.flavor.name}, a higher choice."
  }

  "The last round went to {plan.week.makers[winner].name}, who had then used "
    + "{in_minutes(last.used[winner].total())} to {name}’s {last.used[maker].total()}."
}

fn shortfall(miss: NearMiss, freezing: Int) -> Text {
  (cleaning, short) = (miss.needed - freezing, miss.needed - miss.spare)
  extra = if cleaning > 0 { " plus {cleaning} of cleaning" } else { "" }
  "This batch needs {in_minutes(freezing)}{extra}, and the nearest fit, {miss.day.label}, is {short} short."
}
