import ./examples { Recipe, chocolate, lemon, pistachio, vanilla, week_of }
import ./model
import ./random_weeks { crowded_week, with_limits }
import ./timetable { minutes_needed }

// Tries every order of `rest` after `start`.
fn least_minutes(start: List<Request>, rest: List<Request>, times: CleaningTimes) -> Int {
  lengths = rest.map(next => least_minutes(start + [next], rest.filter(it => it != next), times))
  lengths.min() else minutes_needed(start, times)
}

test "a day runs from the plainest batch to the one with most allergens" {
  week = week_of([], [[(pistachio, 30), (vanilla, 30), (lemon, 30)]])
  sequencer = Sequencer(week.requests(), week.times)
  expect sequencer.length([0, 1, 2]) == 210
  expect sequencer.shortest([0, 1, 2]) == [2, 1, 0]
  expect sequencer.length([2, 1, 0]) == 130
}

test "a day that's too long to search still has every batch, with like ones together" {
  flavors = [pistachio, chocolate, vanilla, lemon]
  week = week_of([], [List.filled_by(16, at => (flavors[at % 4], 10))])
  sequencer = Sequencer(week.requests(), week.times)
  entered: Order = List.filled_by(16, at => at)
  order = sequencer.shortest(entered)
  expect order.sorted() == entered
  expect sequencer.length(order) == 160 + 10 + 40
}

test "no order is shorter than the one that's found" (recipes: List<Recipe>, times: CleaningTimes) {
  requests = week_of([], [recipes[..min(recipes.size, 5)].map(it => it.batch())]).requests()
  sequencer = Sequencer(requests, times)
  order = sequencer.shortest(List.filled_by(requests.size, at => at))
  least = least_minutes([], requests, times)
  expect minutes_needed(order.map(at => requests[at]), times) == least
  expect sequencer.length(order) == least
}

test "no order of six to ten batches is shorter than the one that's found" (seed: u32) {
  week = crowded_week(seed, 6 + Int(seed) % 5, 0)
  (requests, sequencer) = (week.requests(), Sequencer(week.requests(), week.times))
  entered: Order = List.filled_by(requests.size, at => at)
  order = sequencer.shortest(entered)
  expect order.sorted() == entered
  expect model.is_least_time(requests.map(it => it.batch), sequencer.length(order), week.times)
}

test "of two orders that are as short, the one that blames fewer allergens is taken" {
  week = week_of([], [[(vanilla, 30), (pistachio, 30), (lemon, 30), (examples.peanut, 30)]])
  expect Sequencer(week.requests(), week.times).shortest([0, 1, 2, 3]) == [2, 0, 1, 3]
}

// One day, with the batches whose makers can come on it.
fn limited_day(seed: Int, batch_count: Size) -> (week.Week, Order) {
  entered = with_limits(crowded_week(seed, batch_count, 1), seed)
  (requests, hours) = (entered.requests(), entered.open_days[0])
  all: Order = List.filled_by(requests.size, at => at)
  (entered, all.filter(at => availability.can_run_alone(requests[at], hours, entered)))
}

// Returns whether any order keeps the hours.
fn expect_the_best_order(entered: week.Week, batches: Order) -> Bool {
  (requests, hours) = (entered.requests(), entered.open_days[0])
  (sequencer, day) = (Sequencer(requests, entered.times), Opening(requests, hours))
  order = sequencer.best_order(batches, day)
  best = model.best_order(batches.map(at => requests[at].batch), hours, entered)
  expect order.sorted() == batches
  expect (sequencer.run(order, day).overrun == 0) == (best is not none)
  if best is some(expected) { expect order.map(at => requests[at].batch) == expected }
  best is not none
}

test "a day gets the best order that keeps everyone's hours, down to its ties" {
  set_time_limit(3m)
  var fitted = 0
  for seed in 0..1000 {
    (entered, batches) = limited_day(seed, 10)
    if expect_the_best_order(entered, batches[..min(batches.size, 2 + seed % 6)]) { fitted += 1 }
  }

  expect 500 < fitted < 950
}

test "a day of ten batches gets the best order that keeps everyone's hours" {
  set_time_limit(4m)
  var fitted = 0
  for seed in 0..60 {
    (entered, batches) = limited_day(seed, 10)
    if expect_the_best_order(entered, batches) and batches.size == 10 { fitted += 1 }
  }

  expect fitted >= 5
}

test "a batch is slotted in where it leaves the least overrun, and then the least cleaning" (
  seed: u32,
) {
  entered = with_limits(crowded_week(seed, 8, 1), seed)
  requests = entered.requests()
  (sequencer, day) = (Sequencer(requests, entered.times), Opening(requests, entered.open_days[0]))
  order: Order = List.filled_by(Int(seed) % 8, at => at)
  results = List.filled_by(order.size + 1, at => {
    longer = order[..at] + [7] + order[at..]
    (sequencer.run(longer, day).overrun, sequencer.length(longer) - sequencer.length(order))
  })

  insertion = sequencer.best_insertion_within(order, 7, day)
  expect (insertion.overrun, insertion.minutes) == results[insertion.at]
  expect results.all(other => results[insertion.at] <= other)
}
