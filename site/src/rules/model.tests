// README.md's rules, written the slow and obvious way, for the tests to compare plans with. It
// calls none of the planner's functions, so that one slip can't be in both.
import ./flavor { Cleaning, Flavor }
import ./week { Batch, CleaningTimes }

// There's no `next` at closing time.
pub fn cleaning_after(first: Flavor, next: Flavor?) -> Cleaning {
  second = next else return :wash
  if not first.allergens.all(allergen => second.allergens.has(allergen)) { return :wash }
  if first.color is :white | :cream or first.color == second.color { return :nothing }
  if second.color.depth > first.color.depth { :nothing } else { :rinse }
}

pub fn minutes_of(cleaning: Cleaning, times: CleaningTimes) -> Int {
  if cleaning == :wash { times.wash } else if cleaning == :rinse { times.rinse } else { 0 }
}

// For the cleaning after each batch, the ids of the batches that pay and what each pays. It follows
// the day forward, and remembers whose traces are still in the freezer.
pub fn bills(order: [Batch], times: CleaningTimes) -> List<List<(Int, Int)>> {
  var unwashed = List<Batch>(), unrinsed = List<Batch>(), all = List<List<(Int, Int)>>()
  for at, batch in order {
    unwashed.push(batch)
    unrinsed.push(batch)
    next = order.get(at + 1)?.flavor
    cleaning = cleaning_after(batch.flavor, next)
    if cleaning == :nothing {
      all.push([(batch.id, 0)])
      continue
    }

    traces = if cleaning == :wash { unwashed } else { unrinsed }
    var bill =
      traces.filter(it => cleaning_after(it.flavor, next) == cleaning).map(it => (it.id, 0))
    for minute in 0..minutes_of(cleaning, times) { bill[minute % bill.size].1 += 1 }
    all.push(bill)
    unrinsed.clear()
    if cleaning == :wash { unwashed.clear() }
  }

  all
}
