// The exact search for a day that someone's hours cut into. It tries the orders from the first
// batch on, and gives one up as soon as it can't keep the hours, or can't beat the best so far.
part of sequencing

// An order that has been begun. `left` has the batches to come, which take `freezing` minutes, and
// the freezer is ready for the next of them at `ready`. `busy` and `allergens` are what it has
// cost.
data Stage { left: Picked, next: Bit, freezing: Int, ready: Int, busy: Int, allergens: Int }

// These are in order of importance, and less is better.
data Score { busy: Int, end: Int, allergens: Int }

fn Score.beats(self, other: Score?) -> Bool {
  rival = other else return true
  (@busy, @end, @allergens) < (rival.busy, rival.end, rival.allergens)
}

// However the other stage goes on, this one can go on in the same way and do as well.
fn Stage.is_as_good_as(self, other: Stage) -> Bool {
  (@left, @next, @freezing) == (other.left, other.next, other.freezing)
    and @ready <= other.ready
    and (@busy, @allergens) <= (other.busy, other.allergens)
}

// `costs` is from `best_endings`, which ignores the hours, so no ending can cost less.
data Puzzle { batches: Order, day: read Opening, costs: List<Int> }

// It's none if no order keeps everyone's hours.
fn Sequencer.search_within(self, batches: [Size], day: Opening) -> Order? {
  require 0 < batches.size <= most_searched_exactly
  claim if result is some(order) { is_permutation(order, batches) }
  claim every other: Order {
    if is_permutation(other, batches) and @keeps_hours(other, day) {
      result is some(order) and @is_as_good(order, other, day)
    }
  }

  puzzle = Puzzle { batches, day, costs: @best_endings(batches).costs }
  (all, freezing) = ((1 << batches.size) - 1, batches.sum(batch => @freezing[batch]))
  var tried = List.filled(all + 1, List<Stage>()), best: Score? = none, found: Order? = none
  for next in 0..batches.size {
    stage = Stage { left: all, next, freezing, ready: day.hours.opens, busy: 0, allergens: 0 }
    if @finish(stage, puzzle, edit tried, edit best) is some(order) { found = order }
  }

  found
}

// Returns the rest of the order, if there's one that beats `best`, which then has its score.
fn Sequencer.finish(
  self,
  stage: Stage,
  puzzle: Puzzle,
  edit tried: List<List<Stage>>,
  edit best: Score?,
) -> Order? {
  hope = try @best_hope(stage, puzzle)
  if not hope.beats(best) { return none }
  (batch, rest) = (puzzle.batches[stage.next], without(stage.left, stage.next))
  if rest == 0 {
    best = hope
    return [batch]
  }

  if tried[stage.left].any(earlier => earlier.is_as_good_as(stage)) { return none }
  var found: Order? = none
  for second in 0..puzzle.batches.size {
    if not is_in(rest, second) { continue }
    if @finish(@going_on(stage, second, puzzle), puzzle, edit tried, edit best) is some(ending) {
      found = [batch] + ending
    }
  }

  tried[stage.left].push(stage)
  found
}

fn Sequencer.going_on(self, stage: Stage, second: Bit, puzzle: Puzzle) -> Stage {
  batch = puzzle.batches[stage.next]
  step = @changeovers[batch][puzzle.batches[second]]
  minutes = @freezing[batch] + step.minutes
  Stage {
    left: without(stage.left, stage.next),
    next: second,
    freezing: stage.freezing - @freezing[batch],
    ready: max(stage.ready, puzzle.day.windows[batch].from) + minutes,
    busy: stage.busy + minutes,
    allergens: stage.allergens + step.cost - step.minutes * cost_of_a_minute,
  }
}

// No way to finish scores better than this. It's none if it's too late for a batch, or for the day.
fn Sequencer.best_hope(self, stage: Stage, puzzle: Puzzle) -> Score? {
  start = max(stage.ready, puzzle.day.windows[puzzle.batches[stage.next]].from)
  cost = puzzle.costs[stage.left * puzzle.batches.size + stage.next]
  to_come = stage.freezing + cost / cost_of_a_minute + @closing_wash
  var end = start + to_come
  for bit, batch in puzzle.batches {
    if not is_in(stage.left, bit) { continue }
    window = puzzle.day.windows[batch]
    frozen = max(start, window.from) + @freezing[batch]
    if frozen > window.until { return none }
    end = max(end, frozen + @closing_wash)
  }

  if end > puzzle.day.hours.closes { return none }
  Score { busy: stage.busy + to_come, end, allergens: stage.allergens + cost % cost_of_a_minute }
}
