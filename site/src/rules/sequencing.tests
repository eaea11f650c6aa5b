import ./examples { Recipe, chocolate, lemon, pistachio, vanilla, week_of }
import ./model
import ./random_weeks { crowded_week }
import ./timetable { minutes_needed }

// Tries every order of `rest` after `start`.
fn least_minutes(start: List<Request>, rest: List<Request>, times: CleaningTimes) -> Int {
  lengths = rest.map(next => least_minutes(start + [next], rest.filter(it => it != next), times))
  lengths.min() else minutes_needed(start, times)
}

test "a day runs from the plainest batch to the one with most allergens" {
  week = week_of([], [[(pistachio, 30), (vanilla, 30), (lemon, 30)]])
  sequencer = Sequencer(week.requests(), week.times)
  expect sequencer.length([0, 1, 2]) == 210
  expect sequencer.shortest([0, 1, 2]) == [2, 1, 0]
  expect sequencer.length([2, 1, 0]) == 130
}

test "a day that's too long to search still has every batch, with like ones together" {
  flavors = [pistachio, chocolate, vanilla, lemon]
  week = week_of([], [List.filled_by(16, at => (flavors[at % 4], 10))])
  sequencer = Sequencer(week.requests(), week.times)
  entered: Order = List.filled_by(16, at => at)
  order = sequencer.shortest(entered)
  expect order.sorted() == entered
  expect sequencer.length(order) == 160 + 10 + 40
}

test "no order is shorter than the one that's found" (recipes: List<Recipe>, times: CleaningTimes) {
  requests = week_of([], [recipes[..min(recipes.size, 5)].map(it => it.batch())]).requests()
  sequencer = Sequencer(requests, times)
  order = sequencer.shortest(List.filled_by(requests.size, at => at))
  least = least_minutes([], requests, times)
  expect minutes_needed(order.map(at => requests[at]), times) == least
  expect sequencer.length(order) == least
}

test "nor is one with six to ten batches" (seed: u32) {
  week = crowded_week(seed, 6 + Int(seed) % 5, 0)
  (requests, sequencer) = (week.requests(), Sequencer(week.requests(), week.times))
  entered: Order = List.filled_by(requests.size, at => at)
  order = sequencer.shortest(entered)
  expect order.sorted() == entered
  expect model.is_least_time(requests.map(it => it.batch), sequencer.length(order), week.times)
}

test "of two orders that are as short, the one that blames fewer allergens is taken" {
  week = week_of([], [[(vanilla, 30), (pistachio, 30), (lemon, 30), (examples.peanut, 30)]])
  expect Sequencer(week.requests(), week.times).shortest([0, 1, 2, 3]) == [2, 0, 1, 3]
}
