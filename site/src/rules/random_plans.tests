// Plans for the tests to draw, with some pins in them.
import random
import ./examples { Recipe, revise, week_of, with_pin }
import ./plan { Plan }
import ./random_weeks { crowded_week, with_limits }
import ./week { Week, Weekday }

pub type OneOfThree = Int where 0 <= it < 3
pub data Wish { recipe: Recipe, maker: OneOfThree, pin: OneOfThree? }

// Enters the wishes one at a time, as the manager would, and goes without any pin that's refused.
pub fn plan_for(wishes: [Wish], day_lengths: [u8]) -> Plan {
  var plan = Plan(week_of(day_lengths.map(length => Int(length) + 60), [[], [], []]))
  for at, wish in wishes[..min(wishes.size, 14)] {
    var entered = copy plan.week
    (flavor, minutes) = wish.recipe.batch()
    id = entered.add_batch(entered.makers[wish.maker].id, flavor, minutes)
    revise(edit plan, entered)
    if at % 2 == 0 and wish.pin is some(day) {
      entered.set_pin(id, Weekday.all[day])
      revise(edit plan, entered) catch _ {}
    }
  }

  plan
}

// A crowded week of one to four days, with up to three pins.
pub fn crowded_plan(seed: u32, batch_count: Size) -> Plan {
  with_a_few_pins(seed, days => crowded_week(seed, batch_count, days))
}

// The same as crowded_plan, but its makers have limits.
pub fn limited_plan(seed: u32, batch_count: Size) -> Plan {
  with_a_few_pins(seed, days => with_limits(crowded_week(seed, batch_count, days), seed))
}

fn with_a_few_pins(seed: u32, week_with_days: fn(Size) -> Week) -> Plan {
  var rng = random.stream(seed, 1)
  var plan = Plan(week_with_days(rng.between(1, 4)))
  for request in rng.sample(plan.week.requests(), rng.below(4)) {
    day = plan.week.open_days[rng.below(plan.week.open_days.size)].day
    plan = with_pin(plan, request.batch.id, day) catch _ { continue }
  }

  plan
}
