// Why the search around the makers' hours gives up on no order that could be the best.
part of sequencing

// `order` is a way to finish from this stage: it has just the batches that are left, the next
// first.
spec fn Stage.goes_on_with(self, order: [Size], batches: [Size]) -> Bool {
  opaque

  batches.size <= most_searched_exactly
    and @next < batches.size
    and is_in(@left, @next)
    and order.first() == batches[@next]
    and every batch: Size {
      order.count_of(batch) == times_picked(batches, @left, batch, batches.size)
    }
}

// The stage has the right minutes for the batches that are left.
spec fn Sequencer.is_sound(self, stage: Stage, batches: [Size]) -> Bool {
  opaque

  every order: Order {
    if stage.goes_on_with(order, batches) {
      order.sum(batch => @freezing.get(batch) else 0) == stage.freezing
    }
  }
}

spec fn is_no_worse(score: Score?, busy: Int, end: Int) -> Bool {
  score is some(own) and (own.busy < busy or (own.busy == busy and own.end <= end))
}

spec fn has_not_worsened(now: Score?, before: Score?) -> Bool {
  before is not some(earlier) or is_no_worse(now, earlier.busy, earlier.end)
}

spec fn Sequencer.cannot_beat(
  self,
  best: Score?,
  stage: Stage,
  order: [Size],
  day: Opening,
) -> Bool {
  end = @ends(order, stage.ready, day) else return true
  is_no_worse(best, stage.busy + @takes(order), end)
}

// No way to finish from this stage beats `best`.
spec fn Sequencer.is_settled(
  self,
  stage: Stage,
  batches: [Size],
  day: Opening,
  best: Score?,
) -> Bool {
  opaque

  every order: Order {
    if stage.goes_on_with(order, batches) { @cannot_beat(best, stage, order, day) }
  }
}

spec fn Sequencer.are_settled(
  self,
  tried: [List<Stage>],
  batches: [Size],
  day: Opening,
  best: Score?,
) -> Bool {
  opaque

  every stages in tried {
    every stage in stages { @is_settled(stage, batches, day, best) }
  }
}

// Nor does any way whose second batch is one of the first `count`.
spec fn Sequencer.is_settled_up_to(
  self,
  count: Int,
  stage: Stage,
  batches: [Size],
  day: Opening,
  best: Score?,
) -> Bool {
  opaque

  require 0 <= count <= batches.size <= most_searched_exactly

  every order: Order {
    every second in 0..count {
      if stage.goes_on_with(order, batches)
          and is_in(without(stage.left, stage.next), second)
          and order.get(1) == batches[second] {
        @cannot_beat(best, stage, order, day)
      }
    }
  }
}

// `order` finishes from this stage, keeps the hours, and has this score.
spec fn Sequencer.scores(
  self,
  order: [Size],
  score: Score?,
  stage: Stage,
  batches: [Size],
  day: Opening,
) -> Bool {
  opaque

  stage.goes_on_with(order, batches)
    and score is some(own)
    and own.busy == stage.busy + @takes(order)
    and @ends(order, stage.ready, day) == some(own.end)
}

// `later` is one batch further on, and that batch ends within its maker's hours.
spec fn Sequencer.leads_to(
  self,
  stage: Stage,
  later: Stage,
  batches: [Size],
  day: Opening,
) -> Bool {
  if not (stage.next < batches.size <= most_searched_exactly and later.next < batches.size) {
    return false
  }

  batch = batches[stage.next]
  (freezing, cleaning) = (@freezing.get(batch) else 0, @step(batch, batches[later.next]).minutes)
  frozen = max(stage.ready, day.available(batch).from) + freezing
  is_in(stage.left, stage.next)
    and later.left == without(stage.left, stage.next)
    and is_in(later.left, later.next)
    and later.freezing == stage.freezing - freezing
    and later.busy == stage.busy + freezing + cleaning
    and later.ready == frozen + cleaning
    and frozen <= day.available(batch).until
}

proof fn Sequencer.stepping(
  self,
  stage: Stage,
  later: Stage,
  order: [Size],
  batches: [Size],
  day: Opening,
) {
  require @leads_to(stage, later, batches, day)
  require order.size > 1 and order[0] == batches[stage.next] and order[1] == batches[later.next]
  claim stage.goes_on_with(order, batches) == later.goes_on_with(order[1..], batches)
  claim stage.busy + @takes(order) == later.busy + @takes(order[1..])
  claim @ends(order, stage.ready, day) == @ends(order[1..], later.ready, day)

  unpicking(batches, stage.left, stage.next, batches.size)
  prove every batch: Size {
    order.count_of(batch) == order[1..].count_of(batch) + Int(batch == order[0])
  }
}

// The batches that the first `count` bits of the set stand for.
spec fn picked(batches: [Size], set: Picked, count: Int) -> [Size] {
  require 0 <= count <= batches.size <= most_pins_searched_exactly
  claim result.size <= count
  claim every batch: Size {
    result.count_of(batch) == times_picked(batches, set, batch, count)
  }

  if count == 0 { return [] }
  earlier = picked(batches, set, count - 1)
  if is_in(set, count - 1) { earlier + [batches[count - 1]] } else { earlier }
}

proof fn Stage.being_short(self, order: [Size], batches: [Size]) {
  require @goes_on_with(order, batches)
  claim 0 < order.size <= most_searched_exactly

  permutation_size(order, picked(batches, @left, batches.size))
}

proof fn Sequencer.staying_sound(self, stage: Stage, later: Stage, batches: [Size], day: Opening) {
  require @leads_to(stage, later, batches, day) and @is_sound(stage, batches)
  claim @is_sound(later, batches)

  prove every order: Order {
    if later.goes_on_with(order, batches) {
      order.sum(batch => @freezing.get(batch) else 0) == later.freezing
    }
  } by {
    later.being_short(order, batches)
    spec whole = [batches[stage.next]] + order
    @stepping(stage, later, whole, batches, day)
  }
}

proof fn Sequencer.prefixing(
  self,
  stage: Stage,
  later: Stage,
  ending: [Size],
  score: Score?,
  batches: [Size],
  day: Opening,
) {
  require @leads_to(stage, later, batches, day) and @scores(ending, score, later, batches, day)
  claim @scores([batches[stage.next]] + ending, score, stage, batches, day)

  spec whole = [batches[stage.next]] + ending
  @stepping(stage, later, whole, batches, day)
}

proof fn Sequencer.settling_one(
  self,
  stage: Stage,
  later: Stage,
  batches: [Size],
  day: Opening,
  before: Score?,
  best: Score?,
) {
  require @leads_to(stage, later, batches, day) and has_not_worsened(best, before)
  require @is_settled_up_to(later.next, stage, batches, day, before)
    and @is_settled(later, batches, day, best)
  claim @is_settled_up_to(later.next + 1, stage, batches, day, best)

  prove every order: Order {
    if stage.goes_on_with(order, batches) and order.get(1) == batches[later.next] {
      @cannot_beat(best, stage, order, day)
    }
  } by {
    @stepping(stage, later, order, batches, day)
  }
}

proof fn Sequencer.settling_all(self, stage: Stage, batches: [Size], day: Opening, best: Score?) {
  require batches.size <= most_searched_exactly and stage.left < (1 << batches.size)
  require is_in(stage.left, stage.next) and without(stage.left, stage.next) != 0
  require @is_settled_up_to(batches.size, stage, batches, day, best)
  claim @is_settled(stage, batches, day, best)

  spec rest = without(stage.left, stage.next)
  emptied(rest, batches.size)
  unpicking(batches, stage.left, stage.next, batches.size)
  prove every order: Order {
    if stage.goes_on_with(order, batches) { @cannot_beat(best, stage, order, day) }
  } by {
    prove every batch: Size {
      order[1..].count_of(batch) == times_picked(batches, rest, batch, batches.size)
    }

    prove every bit in 0..batches.size {
      if is_in(rest, bit) { order.size > 1 }
    } by {
      prove times_picked(batches, rest, batches[bit], batches.size) > 0
    }

    prove times_picked(batches, rest, order[1], batches.size) > 0
  }
}

proof fn Sequencer.improving(
  self,
  tried: [List<Stage>],
  batches: [Size],
  day: Opening,
  before: Score?,
  best: Score?,
) {
  require @are_settled(tried, batches, day, before) and has_not_worsened(best, before)
  claim @are_settled(tried, batches, day, best)
}

proof fn Sequencer.dominating(
  self,
  earlier: Stage,
  stage: Stage,
  batches: [Size],
  day: Opening,
  best: Score?,
) {
  require earlier.is_as_good_as(stage) and @is_settled(earlier, batches, day, best)
  claim @is_settled(stage, batches, day, best)

  prove every order: Order {
    if stage.goes_on_with(order, batches) { @cannot_beat(best, stage, order, day) }
  } by {
    @starting_sooner(order, earlier.ready, stage.ready, day)
  }
}

// No way to finish has less cleaning than the cheapest that ignores the hours.
proof fn Sequencer.taking_at_least(self, stage: Stage, order: [Size], batches: [Size]) {
  require stage.next < batches.size <= most_searched_exactly
  require @is_sound(stage, batches) and stage.goes_on_with(order, batches)

  spec cost = @onward(batches, stage.next, without(stage.left, stage.next))
  claim stage.freezing + cost / cost_of_a_minute + @closing_wash <= @takes(order)

  @no_ending_is_cheaper(batches, stage.left, stage.next, order)
  stage.being_short(order, batches)
  @cost_follows_minutes(order)
}

// Each batch that's left has to be frozen at `start` or later, and then the day needs its last
// wash.
spec fn Sequencer.has_time_for(self, batch: Size, start: Int, end: Int, day: Opening) -> Bool {
  frozen = max(start, day.available(batch).from) + (@freezing.get(batch) else 0)
  frozen <= day.available(batch).until and frozen + @closing_wash <= end
}

// Whatever way there is to finish takes `to_come` or more, and ends at `end` or later.
spec fn Sequencer.is_bounded(
  self,
  stage: Stage,
  to_come: Int,
  end: Int,
  batches: [Size],
  day: Opening,
) -> Bool {
  opaque

  every order: Order {
    if stage.goes_on_with(order, batches) and @ends(order, stage.ready, day) is some(own_end) {
      to_come <= @takes(order) and end <= own_end <= day.hours.closes
    }
  }
}

proof fn Sequencer.bounding(
  self,
  stage: Stage,
  start: Int,
  to_come: Int,
  batches: [Size],
  day: Opening,
) {
  require stage.next < batches.size <= most_searched_exactly and @is_sound(stage, batches)
  require start == max(stage.ready, day.available(batches[stage.next]).from)

  spec cost = @onward(batches, stage.next, without(stage.left, stage.next))

  require to_come == stage.freezing + cost / cost_of_a_minute + @closing_wash

  claim @is_bounded(stage, to_come, start + to_come, batches, day)

  prove every order: Order {
    if stage.goes_on_with(order, batches) and @ends(order, stage.ready, day) is some(end) {
      to_come <= @takes(order) and start + to_come <= end <= day.hours.closes
    }
  } by {
    @taking_at_least(stage, order, batches)
    @having_time(order, start, @ends(order, stage.ready, day) else 0, day)
  }
}

proof fn Sequencer.looking_ahead(
  self,
  stage: Stage,
  bit: Bit,
  start: Int,
  batches: [Size],
  day: Opening,
) {
  require stage.next < batches.size <= most_searched_exactly
    and bit < batches.size
    and is_in(stage.left, bit)
  require start == max(stage.ready, day.available(batches[stage.next]).from)
  claim every order: Order {
    if stage.goes_on_with(order, batches) and @ends(order, stage.ready, day) is some(end) {
      @has_time_for(batches[bit], start, end, day)
    }
  } by {
    @having_time(order, start, @ends(order, stage.ready, day) else 0, day)
  }
}

// With one batch left, there's just one way to finish.
proof fn Sequencer.finishing(self, stage: Stage, batches: [Size]) {
  require stage.next < batches.size <= most_searched_exactly and @is_sound(stage, batches)
  require is_in(stage.left, stage.next) and without(stage.left, stage.next) == 0
  claim stage.goes_on_with([batches[stage.next]], batches)
  claim stage.freezing == (@freezing.get(batches[stage.next]) else 0)
  claim @onward(batches, stage.next, 0) == 0

  unpicking(batches, stage.left, stage.next, batches.size)
}

// A stage with all of the batches left goes on with each order that begins with its next one.
proof fn Sequencer.beginning(self, stage: Stage, batches: [Size]) {
  require stage.next < batches.size <= most_searched_exactly
    and stage.left == (1 << batches.size) - 1
  require stage.freezing == batches.sum(batch => @freezing.get(batch) else 0)
  claim is_in(stage.left, stage.next) and @is_sound(stage, batches)
  claim every order: Order {
    stage.goes_on_with(order, batches)
      == (is_permutation(order, batches) and order.first() == batches[stage.next])
  }

  all_are_picked(batches)
  prove every order: Order {
    if stage.goes_on_with(order, batches) {
      order.sum(batch => @freezing.get(batch) else 0) == stage.freezing
    }
  } by {
    prove is_permutation(order, batches)
  }
}
