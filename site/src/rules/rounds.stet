// Awards the freezer one batch at a time, until nothing more fits.
import ./packing { Packing, is_in_play, most_shuffles }
import ./schedule { Account, Schedule }
import ./turns { goes_before, next_award }
import ./week { Request }

// `used` is what every maker had been charged when the round began.
pub data Round { winner: Request, used: List<Account>, schedule: Frozen<Schedule> }

// The first round in which a batch would have won, had there been room for it. It counts from 1.
pub data MissedTurn { round: Int, used: Account }

pub type Rounds {
  pub readonly packing: Packing,
  pub readonly pins_alone: Frozen<Schedule>,
  pub readonly schedule: Frozen<Schedule>,
  pub readonly waiting: List<Request>,
  pub readonly played: List<Round> = [],
  pub readonly missed_turns: Map<Int, MissedTurn> = Map(),
}
  claim @schedule.is_for(@packing.week()) and @pins_alone.is_for(@packing.week())
  claim every round in @played { round.schedule.is_for(@packing.week()) }
  claim @packing.keeps_pins() and @schedule.keeps_pins(@packing.week())
  claim @packing.is_sequenced() and @schedule.has_best_orders()
  claim are_all_accounted_for(@packing, @waiting)
  claim charges_carry_over(@pins_alone, @played, @schedule)
  claim every request: Request {
    @schedule.times_frozen(request) == @packing.times_placed(request)
  }

// Each round goes by the charges that the one before left, and the last leaves the final ones.
pub spec fn charges_carry_over(start: Schedule, rounds: [Round], end: Schedule) -> Bool {
  end.accounts
      == (if rounds.last() is some(last) { last.schedule.accounts } else { start.accounts })
    and every at, round in rounds {
      round.used == if at == 0 { start.accounts } else { rounds[at - 1].schedule.accounts }
    }
}

spec fn are_all_accounted_for(packing: Packing, waiting: [Request]) -> Bool {
  every request: Request {
    packing.times_placed(request) + waiting.count_of(request) == Int(packing.week().lists(request))
  }
}

// Whatever is packed already counts toward its maker's share.
pub fn play_rounds(take packing: Packing, take waiting: List<Request>) -> Rounds {
  proved require packing.keeps_pins() and packing.is_sequenced()
  proved require are_all_accounted_for(packing, waiting)
  claim result.packing.week() == old packing.week()

  pins_alone = Frozen.of(packing.schedule())
  var rounds = Rounds { pins_alone, schedule: pins_alone, packing, waiting }
  while rounds.play_one() {}
  rounds
}

// A search that fails is slow, so the three best claims get the longest ones. A batch that has
// missed its turn gets a quick try in each later round, in case room was overlooked.
fn Rounds.shuffles_for(self, request: Request, queue: [Request]) -> Size {
  if @missed_turns.has(request.batch.id) { return 0 }
  ahead = queue.find(request) else panic("the request is waiting")
  most_shuffles / (1 + ahead / 3).pow(2)
}

// Returns false if nothing fits.
fn Rounds.play_one(edit self) -> Bool {
  claim @packing.week() == old @packing.week()

  used = copy @schedule.accounts

  // A batch that can never run takes no place in the queue, where it would shorten others'
  // searches.
  var queue = @waiting.filter(request => is_in_play(request, @packing.week()))

  // Looking for room is slow, and in this order nobody after the winner has to be tried.
  queue.sort_with((first, second) => goes_before(first, second, used))
  award = next_award(
    queue,
    used,
    request => @packing.fit_in(request, shuffles: @shuffles_for(request, queue)) is not none,
  )
  @note_missed_turns(award, used)
  winner = award else return false

  shuffles = @shuffles_for(winner, queue)
  prove @waiting.count_of(winner) == 1  // So just one batch stops waiting.
  @packing = @packing.fit_in(winner, shuffles: shuffles) else panic("the winner was found to fit")
  @schedule = Frozen.of(@packing.schedule())
  @waiting.retain(request => request != winner)
  @played.push(Round { winner, used, schedule: @schedule })
  true
}

fn Rounds.note_missed_turns(edit self, award: Request?, used: [Account]) {
  for request in @waiting {
    if award is some(winner) and not goes_before(request, winner, used) { continue }
    if @missed_turns.has(request.batch.id) { continue }
    @missed_turns[request.batch.id] = MissedTurn {
      round: @played.size + 1,
      used: used[request.maker],
    }
  }
}
