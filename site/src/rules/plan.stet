// A week's plan, with the story of how it came about.
import ./packing { Packing }
import ./rounds { MissedTurn, Round, Rounds, play_rounds }
import ./schedule { Schedule }
import ./week { Request, Week, Weekday }

// The day that comes closest to holding a batch. `needed` counts the cleaning that it would add.
pub data NearMiss { day: Weekday, needed: Int, spare: Int }

// There's no `near_miss` in a week that has no open days.
pub data LeftOut { request: Request, turn: MissedTurn, near_miss: NearMiss? }

pub type Plan {
  pub readonly week: Week,
  pub readonly rounds: List<Round>,
  pub readonly schedule: Frozen<Schedule>,
  pub readonly left_out: List<LeftOut>,
}

pub fn Plan.new(take week: Week) -> Plan {
  rounds = play_rounds(Packing(week), week.requests())
  left_out = rounds.waiting.map(request => explain(request, rounds, week))
  Plan { week, rounds: rounds.played, schedule: rounds.schedule, left_out }
}

fn explain(request: Request, rounds: Rounds, week: Week) -> LeftOut {
  misses = List.filled_by(week.open_days.size, at => NearMiss {
    day: week.open_days[at].day,
    needed: rounds.packing.minutes_added(at, request),
    spare: rounds.packing.spare(at),
  })

  turn = rounds.missed_turns.get(request.batch.id) else panic("the last round notes every batch")
  LeftOut { request, turn, near_miss: misses.min_by(miss => miss.needed - miss.spare) }
}
