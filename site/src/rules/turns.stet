// Whose turn it is.
import ./schedule { Account }
import ./week { Request }

// A round goes to the maker who has used least, counting cleaning, among those who have a batch
// that fits. A tie goes to the maker who's listed first. They get their favorite one that fits.
pub fn next_award(waiting: [Request], used: [Account], fits: pure fn(Request) -> Bool) -> Request? {
  require every request in waiting { request.maker < used.size }
  claim (result is none) == every request in waiting { not fits(request) }
  claim if result is some(winner) { waiting.has(winner) and fits(winner) }
  claim if result is some(winner) {
    every other in waiting {
      if fits(other) { has_no_grievance(other, winner, used) }
    }
  }

  var winner: Request? = none
  for at, request in waiting {
    // Nobody who has been looked at so far has a grievance against the leader.
    invariant every other in waiting[..at] {
      not fits(other) or (winner is some(leader) and has_no_grievance(other, leader, used))
    }

    if winner is some(best) and not goes_before(request, best, used) { continue }
    if fits(request) { winner = request }
  }

  winner
}

pub fn goes_before(first: Request, second: Request, used: [Account]) -> Bool {
  (used[first.maker].total(), first.maker, first.rank)
    < (used[second.maker].total(), second.maker, second.rank)
}

// Nobody loses a turn to someone who has had more, or is given a batch that they wanted less.
spec fn has_no_grievance(other: Request, winner: Request, used: [Account]) -> Bool {
  theirs = used[other.maker].freezing + used[other.maker].cleaning
  winners = used[winner.maker].freezing + used[winner.maker].cleaning
  if other.maker == winner.maker { return winner.rank <= other.rank }
  winners < theirs or (winners == theirs and winner.maker < other.maker)
}
