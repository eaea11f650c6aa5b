// Crowded weeks, with any days, hours and cleaning times. They come from a seed, because generated
// values lean small, and a week with room to spare has nothing to settle.
import random
import ./examples { away, only, peanut }
import ./flavor { Color, Flavor }
import ./model
import ./plan { Plan }
import ./week { CleaningTimes, Hours, Limit, Stretch, Week, Weekday }

fn random_flavor(edit rng: random.Rng) -> Flavor {
  var allergens = List<Text>()
  for (allergen, odds) in [("milk", 0.7), ("egg", 0.25), ("pecan", 0.15), ("wheat", 0.15)] {
    if rng.chance(odds) { allergens.push(allergen) }
  }

  color = Color.all[rng.below(Color.all.size)]
  Flavor { name: color.name, color, allergens }
}

// It has no pins. Half of these weeks use only a few round numbers, so that makers often tie and
// batches often fit to the minute.
pub fn crowded_week(seed: Int, batch_count: Size, day_count: Size) -> Week {
  var rng = random.new(seed)
  step = if rng.chance(0.5) { 20 } else { 1 }
  wash = rng.between(1, 60 / step)
  var week = Week { times: CleaningTimes { rinse: rng.between(1, wash) * step, wash: wash * step } }
  makers = List.filled_by(rng.between(2, 4), at => week.add_maker("Maker {at + 1}"))
  for _ in 0..batch_count {
    minutes = rng.between(20 / step, 60 / step) * step
    week.add_batch(makers[rng.below(makers.size)], random_flavor(edit rng), minutes)
  }

  for day in rng.sample(Weekday.all, day_count) {
    length = week.times.wash + batch_count * rng.between(20, 70) / day_count / step * step
    opens = rng.below(24 * 60 - length)
    week.set_hours(Hours { day, opens, closes: opens + length })
  }

  week
}

// Each day is just long enough for its own six batches, so the whole week is known to fit, however
// hard that is to find.
pub fn made_to_measure(seed: Int, day_count: Size) -> Week {
  var week = crowded_week(seed, day_count * 6, 0)
  batches = week.requests().map(it => it.batch).sorted_by(batch => batch.flavor.allergens)
  for at in 0..day_count {
    own = batches[at * 6..at * 6 + 6]
    var minutes: Int = own.sum(batch => batch.minutes)
    while not model.can_run_in(own, minutes, week.times) { minutes += 1 }
    week.set_hours(Hours { day: Weekday.all[at], opens: 0, closes: minutes })
  }

  week
}

// Each maker can come at any time on some days, and not at all on a few. On the rest they have a
// stretch, which may begin or end outside the freezer's hours. Half of these weeks use round
// numbers.
pub fn with_limits(take week: Week, seed: Int) -> Week {
  var rng = random.stream(seed, 5)
  step = if rng.chance(0.5) { 20 } else { 1 }
  for edit maker in week.makers {
    for hours in week.open_days {
      if rng.chance(0.3) { continue }
      steps = hours.minutes() / step
      from = max(hours.opens + rng.between(-steps / 2, steps * 2 / 3) * step, 0)
      until = min(from + rng.between(steps / 3 + 1, steps * 3 / 2 + 1) * step, 1439)
      stretch: Stretch? = if rng.chance(0.15) { none } else { Stretch { from, until } }
      maker.limits.push(Limit { day: hours.day, stretch })
    }
  }

  week
}

// Every batch is pinned to Monday, which closes as soon as they're done.
pub fn full_of_pins(seed: Int, count: Size) -> Week {
  var full = crowded_week(seed, count, 0)
  for request in full.requests() {
    full.change_batch(request.batch.id, batch => (batch.pin, batch.minutes) = (:monday, 15))
  }

  full.set_hours(Hours { day: :monday, opens: 0, closes: 1439 })
  full.set_hours(Hours {
    day: :monday,
    opens: 0,
    closes: Plan(full).schedule.days[0].busy_minutes(),
  })

  full
}

// Just the batches that a crowded week's plan had room for. Each maker can then come only around
// the times that it gave them, so the whole week is known to fit.
pub fn fitted_around(crowded: Week, margin: Int) -> Week {
  plan = Plan(crowded)
  var entered = copy plan.week
  for note in plan.left_out { entered.remove_batch(note.request.batch.id) }
  for day in plan.schedule.days {
    for maker in 0..entered.makers.size {
      own = day.slots.filter(slot => slot.request.maker == maker)
      entered.makers[maker].limits.push(match (own.first(), own.last()) {
        (some(first), some(last)) => {
          only(
            day.hours.day,
            max(first.start - margin, 0),
            min(last.cleaning_start() + margin, 1439),
          )
        }
        else => away(day.hours.day)
      })
    }
  }

  entered
}

// Lists a few more batches anywhere. Each is too long for every day, or is for a new maker who
// can't come, or not for long enough.
pub fn with_batches_that_never_run(take entered: Week, seed: u32) -> Week {
  var rng = random.stream(seed, 7)
  dee = entered.add_maker("Dee")
  var newcomer = entered.makers.remove(entered.makers.size - 1)
  for hours in entered.open_days {
    too_short = only(hours.day, hours.opens, hours.opens + rng.between(1, 19))
    newcomer.limits.push(if rng.chance(0.5) { away(hours.day) } else { too_short })
  }

  entered.makers.insert(rng.below(entered.makers.size + 1), newcomer)
  longest = entered.open_days.map(hours => hours.minutes()).max() else 0
  for _ in 0..rng.between(1, 6) {
    id = entered.makers[rng.below(entered.makers.size)].id
    entered.add_batch(id, peanut, if id == dee { 40 } else { longest - entered.times.wash + 1 })
    entered.change_maker(id, maker => {
      last = maker.batches.remove(maker.batches.size - 1)
      maker.batches.insert(rng.below(maker.batches.size + 1), last)
    })
  }

  entered
}
