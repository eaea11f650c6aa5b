// Which changes play the rounds afresh, and which move nothing.
import json
import random
import ./examples {
  ann_and_bo, away, id_of, lemon, limited, pistachio, revise, vanilla, week_of, with_pin,
}
import ./pinning { pins_fit }
import ./plan_checks { frozen_ids, told, winners }
import ./random_plans { crowded_plan, limited_plan }
import ./random_weeks { crowded_week }
import ./sample { sample_week }
import ./saving { read_week }

// Pins each frozen batch where it is, and then takes out the pins that are new, both in any order.
fn expect_pins_in_place_to_move_nothing(start: Plan, seed: u32) {
  var rng = random.stream(seed, 3), plan = copy start
  frozen = frozen_ids(start.schedule)
  for id in rng.sample(frozen, frozen.size) {
    day = start.schedule.find(id)?.0
    plan = with_pin(plan, id, day)
    expect plan.week.request(id)?.batch.pin == day
    expect told(plan) == told(start) and Plan(plan.week) == plan
  }

  for id in rng.sample(frozen, frozen.size) {
    plan = with_pin(plan, id, start.week.request(id)?.batch.pin)
    expect told(plan) == told(start) and Plan(plan.week) == plan
  }

  expect plan == start
}

type Edit = rename_flavor | rename_maker | lengthen | add_allergen | add_maker | slow_the_wash

fn Edit.apply(self, edit entered: Week, batch_id: Int) {
  match self {
    :rename_flavor => entered.change_batch(batch_id, batch => batch.flavor.name += "!")
    :rename_maker => entered.makers[0].name += "!"
    :lengthen => entered.change_batch(batch_id, batch => batch.minutes += 1)
    :add_allergen => entered.change_batch(batch_id, batch => batch.flavor.allergens.push("soy"))
    :add_maker => entered.add_maker("Newcomer")
    :slow_the_wash => entered.times.wash += 1
  }
}

test "pinning batches where they are moves nothing, and nor does unpinning them" (seed: u32) {
  set_time_limit(2m)
  expect_pins_in_place_to_move_nothing(crowded_plan(seed, 6 + Int(seed) % 9), seed)
}

test "around the makers' hours, pinning batches where they are moves nothing" (seed: u32) {
  set_time_limit(2m)
  expect_pins_in_place_to_move_nothing(limited_plan(seed, 6 + Int(seed) % 6), seed)
}

test "all 23 of the sample's batches can be pinned in place and unpinned, and nothing moves" {
  set_time_limit(2m)
  expect_pins_in_place_to_move_nothing(Plan(sample_week()), 1)
}

// `entered` has every pin as a plain one, and `played` is what it was when the rounds last had to
// be played.
test "the rounds are played afresh for just the changes that call for it" (seed: u32) {
  set_time_limit(2m)
  var rng = random.stream(seed, 4)
  var entered = crowded_week(seed, 8, rng.between(1, 3)), played = entered, plan = Plan(entered)
  for _ in 0..30 {
    batch = entered.requests()[rng.below(8)].batch
    var next = copy entered, moves_nothing = false
    if rng.chance(0.7) {
      day = plan.schedule.find(batch.id)?.0
      pin = [
        none,
        day,
        day,
        some(entered.open_days[rng.below(entered.open_days.size)].day),
      ][rng.below(4)]
      moves_nothing = if pin is none {
        played.request(batch.id)?.batch.pin is none
      } else {
        pin == day
      }

      next.set_pin(batch.id, pin)
      plan = with_pin(plan, batch.id, pin) catch _ {
        expect not moves_nothing and not pins_fit(next)
        continue
      }
    } else {
      change = Edit.all[rng.below(Edit.all.size)]
      moves_nothing = change is :rename_flavor | :rename_maker
      var edited = copy plan.week
      change.apply(edit edited, batch.id)
      change.apply(edit next, batch.id)
      revise(edit plan, edited) catch _ {
        expect not moves_nothing and not pins_fit(next)
        continue
      }
    }

    entered = next
    if not moves_nothing { played = entered }
    expect told(plan) == told(Plan(played)) and plan.week.with_pins_first() == entered
    expect entered.pinned().all(it => plan.schedule.find(it.batch.id)?.0 == it.batch.pin)
    expect Plan(read_week(json.encode(plan.week)) else panic("it can't be read")) == plan
  }
}

test "a change to a maker's limits plays the rounds afresh, even for a day that's closed" {
  free = Plan(ann_and_bo([], []))
  var plan = with_pin(free, id_of(free.week, "Pistachio"), :monday)
  expect winners(plan) == "Ann Bo"
  revise(edit plan, limited(plan.week, [[away(:sunday)]]))
  expect winners(plan) == "Ann"
}

test "a save whose pin isn't really in place is played afresh, so that the pin is kept" {
  var edited = week_of([100], [[(lemon, 30), (pistachio, 30)], [(vanilla, 30)]])
  edited.set_pin(id_of(edited, "Pistachio"), :monday)
  expected = Plan(edited)
  edited.makers[0].batches[1].is_pinned_in_place = true
  expect Plan(edited) == expected
}
