// README.md's rules, written the slow and obvious way, for the tests to compare plans with. It
// calls none of the planner's functions, so that one slip can't be in both.
import ./flavor { Cleaning, Flavor }
import ./week { Batch, CleaningTimes, Hours, Maker, Week }

// There's no `next` at closing time.
pub fn cleaning_after(first: Flavor, next: Flavor?) -> Cleaning {
  second = next else return :wash
  if not first.allergens.all(allergen => second.allergens.has(allergen)) { return :wash }
  if first.color is :white | :cream or first.color == second.color { return :nothing }
  if second.color.depth > first.color.depth { :nothing } else { :rinse }
}

pub fn minutes_of(cleaning: Cleaning, times: CleaningTimes) -> Int {
  if cleaning == :wash { times.wash } else if cleaning == :rinse { times.rinse } else { 0 }
}

// For the cleaning after each batch, the ids of the batches that pay and what each pays. It follows
// the day forward, and remembers whose traces are still in the freezer.
pub fn bills(order: [Batch], times: CleaningTimes) -> List<List<(Int, Int)>> {
  var unwashed = List<Batch>(), unrinsed = List<Batch>(), all = List<List<(Int, Int)>>()
  for at, batch in order {
    unwashed.push(batch)
    unrinsed.push(batch)
    next = order.get(at + 1)?.flavor
    cleaning = cleaning_after(batch.flavor, next)
    if cleaning == :nothing {
      all.push([(batch.id, 0)])
      continue
    }

    traces = if cleaning == :wash { unwashed } else { unrinsed }
    var payers = traces.filter(it => cleaning_after(it.flavor, next) == cleaning)
    with_allergens = payers.filter(it => it.flavor.allergens.size > 0)
    if next is none and with_allergens.size > 0 { payers = with_allergens }
    var bill = payers.map(it => (it.id, 0))
    for minute in 0..minutes_of(cleaning, times) { bill[minute % bill.size].1 += 1 }
    all.push(bill)
    unrinsed.clear()
    if cleaning == :wash { unwashed.clear() }
  }

  all
}

// Whether `rest` can follow `last` in some order, with no more than this much cleaning to come.
fn can_follow(last: Flavor, rest: [Flavor], allowed: Int, times: CleaningTimes) -> Bool {
  if allowed < times.wash { return false }
  for at, next in rest {
    left = allowed - minutes_of(cleaning_after(last, next), times)
    if left >= times.wash and can_follow(next, rest[..at] + rest[at + 1..], left, times) {
      return true
    }
  }

  rest.is_empty()
}

// Whether any order of the batches takes no longer than this, with its cleaning.
pub fn can_run_in(batches: [Batch], minutes: Int, times: CleaningTimes) -> Bool {
  flavors = batches.map(batch => batch.flavor)
  allowed = minutes - batches.sum(batch => batch.minutes)
  for at, first in flavors {
    if can_follow(first, flavors[..at] + flavors[at + 1..], allowed, times) { return true }
  }

  batches.is_empty() and minutes >= 0
}

pub fn is_least_time(batches: [Batch], minutes: Int, times: CleaningTimes) -> Bool {
  can_run_in(batches, minutes, times) and not can_run_in(batches, minutes - 1, times)
}

// The first minute from `ready` on at which the batch's maker can be there for all of it.
pub fn first_start(batch: Batch, ready: Int, hours: Hours, entered: Week) -> Int? {
  for maker in entered.makers {
    for limit in maker.limits {
      if limit.day != hours.day or not maker.batches.any(own => own.id == batch.id) { continue }
      stretch = try limit.stretch
      start = if ready < stretch.from { Int(stretch.from) } else { ready }
      return if start + batch.minutes <= stretch.until { some(start) } else { none }
    }
  }

  ready
}

// Whether there's no minute of the day's hours in which the maker can come.
pub fn is_away(maker: Maker, hours: Hours) -> Bool {
  limit = maker.limits.first_where(it => it.day == hours.day) else return false
  stretch = limit.stretch else return true
  stretch.until <= hours.opens or stretch.from >= hours.closes
}

// The start of an order. `clock` is when its last batch comes out.
data Begun { order: List<Batch> = [], clock: Int, cleaning: Int = 0, allergens: Int = 0 }

fn Begun.then(self, next: Batch, hours: Hours, entered: Week) -> Begun? {
  last = @order.last()?.flavor else next.flavor
  cleaning = minutes_of(cleaning_after(last, next.flavor), entered.times)
  clock = (try first_start(next, @clock + cleaning, hours, entered)) + next.minutes
  Begun {
    order: @order + [next],
    clock,
    cleaning: @cleaning + cleaning,
    allergens: @allergens + last.allergens.count(it => not next.flavor.allergens.has(it)),
  }
}

fn Begun.rank(self) -> (Int, Int, Int) { (@cleaning, @clock, @allergens) }

// An order isn't pursued once it's too late for some batch, or is already no better than the best.
fn try_endings(begun: Begun, rest: [Batch], hours: Hours, entered: Week, edit best: Begun?) {
  if begun.clock + rest.sum(batch => batch.minutes) + entered.times.wash > hours.closes { return }
  if rest.any(batch => first_start(batch, begun.clock, hours, entered) is none) { return }
  if best is some(known) and known.rank() <= begun.rank() { return }
  if rest.is_empty() { best = begun }
  for at, next in rest {
    longer = begun.then(next, hours, entered) else continue
    try_endings(longer, rest[..at] + rest[at + 1..], hours, entered, edit best)
  }
}

// Of the orders that keep everyone's hours, the first with the least cleaning, then the earliest
// end, and then the fewest allergens washed out.
pub fn best_order(batches: [Batch], hours: Hours, entered: Week) -> List<Batch>? {
  var best: Begun? = none
  try_endings(Begun { clock: hours.opens }, batches, hours, entered, edit best)
  if batches.is_empty() { List<Batch>() } else { best?.order }
}

// Whether any order of the batches keeps the day's hours, and their makers'.
pub fn can_run_on(batches: [Batch], hours: Hours, entered: Week) -> Bool {
  if not can_run_in(batches, hours.closes - hours.opens, entered.times) { return false }
  entered.makers.all(maker => maker.limits.is_empty())
    or best_order(batches, hours, entered) is not none
}

// Whether just this order does.
pub fn keeps_hours(order: [Batch], hours: Hours, entered: Week) -> Bool {
  var begun = Begun { clock: hours.opens }
  for batch in order { begun = begun.then(batch, hours, entered) else return false }
  begun.clock + entered.times.wash <= hours.closes
}

// `days` has the batches that are on each open day already. A day that's too long isn't pursued,
// since another batch can't shorten it (see no_batch_stands_in_for_cleaning).
fn can_place(rest: [Batch], days: [List<Batch>], entered: Week) -> Bool {
  batch = rest.first() else return true
  for at, hours in entered.open_days {
    if batch.pin is some(day) and day != hours.day { continue }
    var fuller: List<List<Batch>> = days
    fuller[at].push(batch)
    if not can_run_on(fuller[at], hours, entered) { continue }
    if can_place(rest[1..], fuller, entered) { return true }
  }

  false
}

// Whether any arrangement holds all these batches within everyone's hours, and keeps their pins.
pub fn can_fit(batches: [Batch], entered: Week) -> Bool {
  longest_first = batches.sorted_by(batch => -batch.minutes)
  can_place(longest_first, entered.open_days.map(_ => List<Batch>()), entered)
}
