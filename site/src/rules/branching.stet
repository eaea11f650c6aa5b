// The exact search for a day that someone's hours cut into. It tries the orders from the first
// batch on, and gives one up as soon as it can't keep the hours, or can't beat the best so far.
part of sequencing

// An order that has been begun. `left` has the batches to come, which take `freezing` minutes, and
// the freezer is ready for the next of them at `ready`. `busy` and `allergens` are what it has
// cost.
data Stage { left: Picked, next: Bit, freezing: Int, ready: Int, busy: Int, allergens: Int }

// These are in order of importance, and less is better.
data Score { busy: Int, end: Int, allergens: Int }

fn Score.beats(self, other: Score?) -> Bool {
  rival = other else return true
  (@busy, @end, @allergens) < (rival.busy, rival.end, rival.allergens)
}

// However the other stage goes on, this one can go on in the same way and do as well.
fn Stage.is_as_good_as(self, other: Stage) -> Bool {
  (@left, @next) == (other.left, other.next)
    and @ready <= other.ready
    and (@busy, @allergens) <= (other.busy, other.allergens)
}

// `endings` ignores the hours, so no way to finish can cost less than it says.
data Puzzle { batches: Order, day: read Opening, endings: Endings }

spec fn Sequencer.can_search(self, stage: Stage, puzzle: Puzzle) -> Bool {
  count = puzzle.batches.size
  stage.next < count <= most_searched_exactly
    and stage.left < (1 << count)
    and is_in(stage.left, stage.next)
    and @is_sound(stage, puzzle.batches)
    and @is_filled(puzzle.batches, puzzle.endings.costs, puzzle.endings.seconds, 1 << count, 0)
}

// It's none if no order keeps everyone's hours.
fn Sequencer.search_within(self, batches: [Size], day: Opening) -> Order? {
  require 0 < batches.size <= most_searched_exactly
  claim @knows(batches)
  claim if result is some(order) { is_permutation(order, batches) }
  claim every other: Order {
    if is_permutation(other, batches) and @keeps_hours(other, day) {
      result is some(order) and @is_as_good(order, other, day)
    }
  }

  puzzle = Puzzle { batches, day, endings: @best_endings(batches) }
  (all, freezing) = ((1 << batches.size) - 1, @freezing_of(batches))
  var tried = List.filled(all + 1, List<Stage>()), best: Score? = none, found: Order? = none
  for next in 0..batches.size {
    invariant if found is some(order) {
      is_permutation(order, batches)
        and best is some(score)
        and score.busy == @takes(order)
        and @ends(order, day.hours.opens, day) == some(score.end)
    } else {
      best is none
    }

    // No order that begins with an earlier batch is better.
    invariant every other: Order {
      every first in 0..next {
        if is_permutation(other, batches)
            and other.first() == batches[first]
            and @ends(other, day.hours.opens, day) is some(end) {
          is_no_worse(best, @takes(other), end)
        }
      }
    }

    stage = Stage { left: all, next, freezing, ready: day.hours.opens, busy: 0, allergens: 0 }
    proof @beginning(stage, batches)
    if @finish(stage, puzzle, edit tried, edit best) is some(order) { found = order }
  }

  found
}

fn Sequencer.freezing_of(self, batches: [Size]) -> Int {
  claim result == batches.sum(batch => @freezing.get(batch) else 0) and @knows(batches)

  var minutes = 0
  for batch in batches { minutes += @freezing[batch] }
  minutes
}

// Returns the rest of the order, if there's one that beats `best`, which then has its score.
// `tried` has the stages that have been seen through, by the batches that they have left.
fn Sequencer.finish(
  self,
  stage: Stage,
  puzzle: Puzzle,
  edit tried: List<List<Stage>>,
  edit best: Score?,
) -> Order? {
  spec batches = puzzle.batches
  spec day = puzzle.day
  proved require @can_search(stage, puzzle) and @are_settled(tried, batches, day, best)
  claim @is_settled(stage, batches, day, best) and @are_settled(tried, batches, day, best)
  claim has_not_worsened(best, old best)
  claim if result is some(order) {
    @scores(order, best, stage, batches, day)
  } else {
    best == old best
  }

  hope = try @best_hope(stage, puzzle)
  if not hope.beats(best) { return none }
  (batch, rest) = (puzzle.batches[stage.next], without(stage.left, stage.next))
  if rest == 0 {
    proof @improving(tried, batches, day, best, hope)
    best = hope
    return [batch]
  }

  for earlier in tried[stage.left] {
    if not earlier.is_as_good_as(stage) { continue }
    proof @dominating(earlier, stage, batches, day, best)
    return none
  }

  proof removing(stage.left, stage.next)
  var found: Order? = none
  for second in 0..puzzle.batches.size {
    invariant @is_settled_up_to(second, stage, batches, day, best)

    if not is_in(rest, second) { continue }
    later = @going_on(stage, second, puzzle)
    proof @staying_sound(stage, later, batches, day)
    spec before = best
    if @finish(later, puzzle, edit tried, edit best) is some(ending) {
      proof @prefixing(stage, later, ending, best, batches, day)
      found = [batch] + ending
    }

    proof @settling_one(stage, later, batches, day, before, best)
  }

  proof @settling_all(stage, batches, day, best)
  tried[stage.left].push(stage)
  found
}

fn Sequencer.going_on(self, stage: Stage, second: Bit, puzzle: Puzzle) -> Stage {
  batch = puzzle.batches[stage.next]
  step = @changeovers[batch][puzzle.batches[second]]
  minutes = @freezing[batch] + step.minutes
  Stage {
    left: without(stage.left, stage.next),
    next: second,
    freezing: stage.freezing - @freezing[batch],
    ready: max(stage.ready, puzzle.day.availability[batch].from) + minutes,
    busy: stage.busy + minutes,
    allergens: stage.allergens + step.cost - step.minutes * cost_of_a_minute,
  }
}

// No way to finish scores better than this. It's none if it's too late for a batch, or for the day.
fn Sequencer.best_hope(self, stage: Stage, puzzle: Puzzle) -> Score? {
  spec batches = puzzle.batches
  spec day = puzzle.day
  proved require @can_search(stage, puzzle)
  claim @is_settled(stage, batches, day, result)

  // The next batch ends within its maker's hours, and if it's the last, the score is its own.
  claim if result is not none {
    available = day.available(batches[stage.next])
    max(stage.ready, available.from) + (@freezing.get(batches[stage.next]) else 0)
      <= available.until
  }

  claim if result is not none and without(stage.left, stage.next) == 0 {
    @scores([batches[stage.next]], result, stage, batches, day)
  }

  start = max(stage.ready, puzzle.day.availability[puzzle.batches[stage.next]].from)
  cost = puzzle.endings.costs[stage.left * puzzle.batches.size + stage.next]
  proof @reading(
    batches,
    puzzle.endings.costs,
    puzzle.endings.seconds,
    1 << batches.size,
    0,
    stage.left,
    stage.next,
  )
  to_come = stage.freezing + cost / cost_of_a_minute + @closing_wash
  proof @bounding(stage, start, to_come, batches, day)
  spec is_last = without(stage.left, stage.next) == 0
  prove if is_last {
    stage.goes_on_with([batches[stage.next]], batches)
      and to_come == (@freezing.get(batches[stage.next]) else 0) + @closing_wash
  } by {
    @finishing(stage, batches)
  }

  var end = start + to_come
  for bit, batch in puzzle.batches {
    invariant @is_bounded(stage, to_come, end, batches, day)
    invariant if is_last { end == start + to_come }
    invariant if bit > stage.next { @has_time_for(batches[stage.next], start, end, day) }

    if not is_in(stage.left, bit) { continue }
    proof @looking_ahead(stage, bit, start, batches, day)
    available = puzzle.day.availability[batch]
    frozen = max(start, available.from) + @freezing[batch]
    if frozen > available.until { return none }
    end = max(end, frozen + @closing_wash)
  }

  if end > puzzle.day.hours.closes { return none }
  Score { busy: stage.busy + to_come, end, allergens: stage.allergens + cost % cost_of_a_minute }
}
