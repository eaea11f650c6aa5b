// Which pins are kept, and which are refused.
import random
import ./examples {
  ann_and_bo, away, flavors_by_day, id_of, lemon, limited, oclock, on_monday, peanut, pistachio,
  revise, vanilla, week_of, with_pin,
}
import ./model
import ./plan { Plan, plan_without_pins }
import ./plan_checks {
  expect_just_these_in_the_way, expect_times_and_charges, schedules_of, summary, told,
}
import ./random_weeks { crowded_week, fitted_around, full_of_pins, with_limits }
import ./week { Weekday }

// Sets the pin, and expects it to be kept if any order of that day's pins fits, and refused if not.
fn expect_pin_to_be_judged_right(edit plan: Plan, batch_id: Int, day: Weekday) {
  before = copy plan
  var entered = copy plan.week
  entered.set_pin(batch_id, day)
  pins = entered.makers.flat_map(maker => maker.batches).filter(batch => batch.pin == day)
  open = entered.open_days.first_where(hours => hours.day == day).map(it => it.closes - it.opens)
  revise(edit plan, entered) catch refusal {
    expect plan == before
    match refusal {
      :closed(named) => expect named == day and open is none
      :overbooked(named, needed, available) => {
        expect named == day and open == available and needed > available
        expect model.is_least_time(pins, needed, entered.times)
      }
      :away(named, maker, flavor) => {
        request = entered.request(batch_id) else panic("it was entered")
        expect (named, maker, flavor)
          == (day, entered.makers[request.maker].name, request.batch.flavor.name)
        expect model.is_away(
          entered.makers[request.maker],
          entered.hours_on(day) else panic("it's open"),
        )
      }
      :clash(named, makers) => {
        expect named == day
        expect_just_these_in_the_way(
          makers,
          pins,
          entered.hours_on(day) else panic("it's open"),
          entered,
        )
      }
    }

    return
  }

  expect plan.week == entered
  expect_times_and_charges(plan.schedule, entered)
  for request in entered.pinned() {
    expect schedules_of(plan).all(it => it.find(request.batch.id)?.0 == request.batch.pin)
  }
}

test "a pin is placed first, and counts toward its maker's share" {
  before = Plan(week_of([100], [[(lemon, 30), (pistachio, 30)], [(vanilla, 30)]]))
  expect flavors_by_day(before.schedule) == ["Lemon Vanilla"]
  after = with_pin(before, id_of(before.week, "Pistachio"), :monday)
  expect flavors_by_day(after.pins_alone) == ["Pistachio"]
  expect flavors_by_day(after.schedule) == ["Vanilla Pistachio"]
  expect plan_without_pins(after.week) == before
}

test "a pin is refused if its wash doesn't fit, or its day is closed" {
  free = Plan(week_of([139], [[(peanut, 30)], [(pistachio, 30), (vanilla, 69)]]))
  plan = with_pin(free, id_of(free.week, "Peanut"), :monday)
  second = id_of(plan.week, "Pistachio")
  expect with_pin(plan, second, :monday) fails PinRefusal.overbooked(:monday, 140, 139)
  expect with_pin(plan, second, :sunday) fails PinRefusal.closed(:sunday)
  exact_fit = with_pin(plan, id_of(plan.week, "Vanilla"), :monday)
  expect flavors_by_day(exact_fit.schedule) == ["Vanilla Peanut"]
}

test "of two makers who share one hour, only one can be pinned" {
  hour = on_monday(oclock(8, 0), oclock(9, 0))
  free = Plan(ann_and_bo(hour, hour))
  expect flavors_by_day(free.schedule) == ["Vanilla"]
  plan = with_pin(free, id_of(free.week, "Pistachio"), :monday)
  expect plan.schedule.accounts.map(account => account.total()) == [0, 90]
  expect with_pin(plan, id_of(plan.week, "Vanilla"), :monday) fails PinRefusal.clash(:monday, [
    "Ann", "Bo",
  ])
}

test "an edit can't take a maker's hours from under a pin that's in place" {
  free = Plan(ann_and_bo(on_monday(oclock(10, 0), oclock(12, 0)), []))
  var plan = with_pin(free, id_of(free.week, "Vanilla"), :monday)
  expect told(plan) == told(free)
  expect revise(edit plan, limited(plan.week, [[away(:monday)]])) fails PinRefusal.away(
    :monday,
    "Ann",
    "Vanilla",
  )
  var shorter = copy plan.week
  shorter.open_days[0].closes = oclock(11, 19)
  expect revise(edit plan, shorter) fails PinRefusal.clash(:monday, ["Ann"])
  shorter.open_days[0].closes = oclock(11, 20)
  expect summary(shorter) == "Pistachio 8:00, Vanilla 10:00; 80 90"
}

test "a pin is refused only if its day is closed, or no order of that day's pins fits" (seed: u32) {
  var rng = random.stream(seed, 2)
  var plan = Plan(crowded_week(seed, 10, rng.between(1, 3)))
  for request in rng.sample(plan.week.requests(), 10) {
    days = Weekday.all.filter(day => plan.week.hours_on(day) is not none or rng.chance(0.05))
    expect_pin_to_be_judged_right(edit plan, request.batch.id, days[rng.below(days.size)])
  }
}

test "around the makers' hours, a pin is refused only if no order keeps them, and names whose" (
  seed: u32,
) {
  set_time_limit(2m)
  var rng = random.stream(seed, 6)
  var plan = Plan(with_limits(crowded_week(seed, 10, rng.between(1, 2)), seed))
  for request in rng.sample(plan.week.requests(), 10) {
    day = plan.week.open_days[rng.below(plan.week.open_days.size)].day
    expect_pin_to_be_judged_right(edit plan, request.batch.id, day)
  }
}

// An estimated order depends on which batches are listed first. So in these weeks, it used to
// refuse a new order of preference, or even the removal of a pin.
test "a day that's just full with thirteen pins can be reordered, or lose one" {
  set_time_limit(2m)
  var full = full_of_pins(each(22, 103), 13)
  plan = Plan(full)
  for request in full.requests() { expect with_pin(plan, request.batch.id, none) succeeds }
  full.makers[0].batches.reverse()
  full.makers[full.makers.size - 1].batches.reverse()
  expect pins_fit(full)
  expect Plan(full) succeeds
}

test "a day that's just full with 22 pins can lose one" {
  plan = Plan(full_of_pins(8, 22))
  for request in plan.week.requests() { expect with_pin(plan, request.batch.id, none) succeeds }
}

test "a day that's just full with 17 to 26 pins can be reordered, or lose any batch" {
  set_time_limit(4m)
  for seed in 0..30 {
    var full = full_of_pins(seed, 17 + seed % 10)
    full.makers.reverse()
    expect pins_fit(full)
    for request in full.requests() {
      var fewer = copy full
      fewer.remove_batch(request.batch.id)
      expect pins_fit(fewer)
    }
  }
}

// Past ten pins the order is an estimate. This counts how often that refuses pins that could fit.
test "a day whose 11 to 20 pins only just fit their makers' hours takes them all" {
  set_time_limit(4m)
  weeks = List.filled_by(40, seed => {
    var pinned = fitted_around(full_of_pins(seed, 11 + seed % 10), 0)
    pinned.makers.reverse()
    pinned
  })

  expect weeks.count(pinned => not pins_fit(pinned)) == 0
}
