// Whose turn it is.
import ./examples { flavors_by_day, lemon, peanut, pistachio, vanilla, week_of }
import ./model
import ./nearest_fit { NearMiss }
import ./plan { Plan }
import ./plan_checks { batches_on, could_slip_in, frozen_ids, told, winners }
import ./random_plans { Wish, crowded_plan, limited_plan, plan_for }
import ./random_weeks { with_batches_that_never_run }
import ./week { Minutes, Week }

// Every arrangement counts for the first ten batches. After those, the planner only promises to
// find a gap in a day as it stands.
fn has_room(schedule: Schedule, request: Request, entered: Week) -> Bool {
  frozen = schedule.days.flat_map(batches_on)
  if frozen.size < 10 { return model.can_fit(frozen + [request.batch], entered) }
  schedule.days.any(day => could_slip_in(request, day, entered))
}

// The batches that are waiting, from the one with the best claim on the next turn. The sort is
// stable, so makers who tie stay as they're listed, and so do each maker's batches.
fn queue_after(schedule: Schedule, entered: Week) -> List<Request> {
  waiting = entered.requests().filter(request => not schedule.has(request.batch.id))
  waiting.sorted_by(request => schedule.accounts[request.maker].total())
}

// Replays the rounds, and then the last try, in which nothing fits.
fn expect_fair_turns(plan: Plan) {
  var before = plan.pins_alone, first_misses = Map<Int, MissedTurn>()
  for count in 0..=plan.rounds.size {
    for request in queue_after(before, plan.week.as_played()) {
      if request == plan.rounds.get(count)?.winner { break }
      expect not has_room(before, request, plan.week)
      miss = MissedTurn { round: count + 1, used: before.accounts[request.maker] }
      if not first_misses.has(request.batch.id) { first_misses[request.batch.id] = miss }
    }

    round = plan.rounds.get(count) else break
    expect round.used == before.accounts
    expect frozen_ids(round.schedule).sorted()
      == (frozen_ids(before) + [round.winner.batch.id]).sorted()
    before = round.schedule
  }

  expect before == plan.schedule
  for note in plan.left_out { expect first_misses.get(note.request.batch.id) == note.turn }
}

test "a maker with short batches gets more turns, and a tie goes to whoever is listed first" {
  plan = Plan(week_of([600], [List.filled(2, (vanilla, 60)), List.filled(4, (vanilla, 20))]))
  expect winners(plan) == "Ann Bo Bo Bo Ann Bo"
  expect plan.left_out.is_empty()
}

test "a wash counts against the maker who caused it" {
  // Each has frozen 20 minutes after three rounds. Ann also owes a whole wash, and the others half.
  wishes = [pistachio, peanut, peanut].map(flavor => List.filled(3, (flavor, Minutes(20))))
  plan = Plan(week_of([180], wishes))
  expect plan.rounds[3].used.map(account => account.total()) == [60, 40, 40]
  expect winners(plan) == "Ann Bo Cy Bo Cy"
}

test "a favorite that doesn't fit gives way to the next choice, and gets a note" {
  plan = Plan(week_of([120], [[(pistachio, 30)], [(peanut, 20), (vanilla, 45), (lemon, 10)]]))
  expect flavors_by_day(plan.schedule) == ["Vanilla Pistachio"]
  expect plan.left_out.map(note => note.request.batch.flavor) == [peanut, lemon]
  expect plan.left_out.map(note => (note.turn.round, note.turn.used.total())) == [(2, 0), (3, 65)]
  expect plan.left_out[0].near_miss == NearMiss { day: :monday, needed: 60, spare: 5 }
}

test "nobody with a better claim is passed over while there's room" (
  wishes: List<Wish>,
  day_lengths: [u8; 3],
) {
  expect_fair_turns(plan_for(wishes, day_lengths))
}

test "nobody is passed over in a crowded week, with its ties and second choices" (seed: u32) {
  set_time_limit(2m)
  expect_fair_turns(crowded_plan(seed, 6 + Int(seed) % 9))
}

test "around the makers' hours, nobody with a better claim is passed over" (seed: u32) {
  set_time_limit(3m)
  expect_fair_turns(limited_plan(seed, 6 + Int(seed) % 9))
}

test "a batch that can never run has a note, and the rest is as if it weren't listed" {
  set_time_limit(4m)
  for seed in u32(0)..60 {
    start = if seed % 2 == 0 { crowded_plan(seed, 19) } else { limited_plan(seed, 19) }
    entered = with_batches_that_never_run(start.week.with_pins_first(), seed)
    never_run = entered.requests()
      .map(request => request.batch)
      .filter(batch => not entered.open_days.any(day => model.keeps_hours([batch], day, entered)))
    var without = copy entered, facts = told(Plan(entered))
    for batch in never_run {
      without.remove_batch(batch.id)
      facts.remove(
        facts.find_where(it => it.starts_with("{batch.id} misses")) else panic("no note")
      )
    }

    expect not never_run.is_empty() and facts == told(Plan(without))
  }
}
