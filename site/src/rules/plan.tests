import json
import random
import ./examples {
  Recipe, ann_and_bo, away, chocolate, flavors_by_day, id_of, lemon, limited, oclock, only, peanut,
  pistachio, revise, vanilla, week_of, with_pin,
}
import ./flavor { Flavor }
import ./model
import ./pinning { pins_fit }
import ./random_weeks { crowded_week, made_to_measure, with_limits }
import ./sample { sample_week }
import ./saving { read_week }
import ./sequencing { Sequencer }
import ./week { Batch, CleaningTimes, Hours, Limit }
import ./timetable

fn winners(plan: Plan) -> Text {
  plan.rounds.map(round => plan.week.makers[round.winner.maker].name).join(" ")
}

test "a maker with short batches gets more turns, and a tie goes to whoever is listed first" {
  plan = Plan(week_of([600], [List.filled(2, (vanilla, 60)), List.filled(4, (vanilla, 20))]))
  expect winners(plan) == "Ann Bo Bo Bo Ann Bo"
  expect plan.left_out.is_empty()
}

test "a wash counts against the maker who caused it" {
  // Each has frozen 20 minutes after three rounds. Ann also owes a whole wash, and the others half.
  wishes = [pistachio, peanut, peanut].map(flavor => List.filled(3, (flavor, week.Minutes(20))))
  plan = Plan(week_of([180], wishes))
  expect plan.rounds[3].used.map(account => account.total()) == [60, 40, 40]
  expect winners(plan) == "Ann Bo Cy Bo Cy"
}

test "a favorite that doesn't fit gives way to the next choice, and gets a note" {
  plan = Plan(week_of([120], [[(pistachio, 30)], [(peanut, 20), (vanilla, 45), (lemon, 10)]]))
  expect flavors_by_day(plan.schedule) == ["Vanilla Pistachio"]
  expect plan.left_out.map(note => note.request.batch.flavor) == [peanut, lemon]
  expect plan.left_out.map(note => (note.turn.round, note.turn.used.total())) == [(2, 0), (3, 65)]
  expect plan.left_out[0].near_miss == NearMiss { day: :monday, needed: 60, spare: 5 }
}

test "another batch moves to make room for the maker whose turn it is" {
  plan = Plan(
    week_of(
      [240, 80],
      [[(pistachio, 50), (lemon, 30)], [(vanilla, 40), (chocolate, 45)], [(peanut, 45)]],
    )
  )
  expect winners(plan) == "Ann Bo Cy Bo"
  expect flavors_by_day(plan.schedule)[1] == "Vanilla"
}

test "with no open days, everything is left out" {
  plan = Plan(week_of([], [[(lemon, 5)]]))
  expect plan.rounds.is_empty() and plan.left_out[0].near_miss is none
}

test "a pin is placed first, and counts toward its maker's share" {
  before = Plan(week_of([100], [[(lemon, 30), (pistachio, 30)], [(vanilla, 30)]]))
  expect flavors_by_day(before.schedule) == ["Lemon Vanilla"]
  after = with_pin(before, id_of(before.week, "Pistachio"), :monday)
  expect flavors_by_day(after.pins_alone) == ["Pistachio"]
  expect flavors_by_day(after.schedule) == ["Vanilla Pistachio"]
  expect plan_without_pins(after.week) == before
}

test "a pin is refused if its wash doesn't fit, or its day is closed" {
  free = Plan(week_of([139], [[(peanut, 30)], [(pistachio, 30), (vanilla, 69)]]))
  plan = with_pin(free, id_of(free.week, "Peanut"), :monday)
  second = id_of(plan.week, "Pistachio")
  expect with_pin(plan, second, :monday) fails PinRefusal.overbooked(:monday, 140, 139)
  expect with_pin(plan, second, :sunday) fails PinRefusal.closed(:sunday)
  exact_fit = with_pin(plan, id_of(plan.week, "Vanilla"), :monday)
  expect flavors_by_day(exact_fit.schedule) == ["Vanilla Peanut"]
}

type OneOfThree = Int where 0 <= it < 3
data Wish { recipe: Recipe, maker: OneOfThree, pin: OneOfThree? }

// Enters the wishes one at a time, as the manager would, and goes without any pin that's refused.
fn plan_for(wishes: [Wish], day_lengths: [u8]) -> Plan {
  var plan = Plan(week_of(day_lengths.map(length => Int(length) + 60), [[], [], []]))
  for at, wish in wishes[..min(wishes.size, 14)] {
    var entered = copy plan.week
    (flavor, minutes) = wish.recipe.batch()
    id = entered.add_batch(entered.makers[wish.maker].id, flavor, minutes)
    revise(edit plan, entered)
    if at % 2 == 0 and wish.pin is some(day) {
      entered.set_pin(id, Weekday.all[day])
      revise(edit plan, entered) catch _ {}
    }
  }

  plan
}

fn could_slip_in(request: Request, day: timetable.Timetable, entered: Week) -> Bool {
  order = batches_on(day)
  tries = List.filled_by(order.size + 1, at => order[..at] + [request.batch] + order[at..])
  tries.any(longer => model.keeps_hours(longer, day.hours, entered))
}

test "each batch is frozen once, on its pinned day, or else has a true note" (
  wishes: List<Wish>,
  day_lengths: [u8; 3],
) {
  plan = plan_for(wishes, day_lengths)
  for request in plan.week.requests() {
    frozen = plan.schedule.slots().count(slot => slot.request == request)
    expect frozen + plan.left_out.count(note => note.request == request) == 1
    if request.batch.pin is some(day) { expect plan.schedule.find(request.batch.id)?.0 == day }
  }

  for note in plan.left_out {
    expect not plan.schedule.days.any(day => could_slip_in(note.request, day, plan.week))
    could_run_alone =
      plan.week.open_days.any(hours => model.keeps_hours([note.request.batch], hours, plan.week))
    expect (note.near_miss is not none) == could_run_alone
    miss = note.near_miss else continue
    expect miss.needed > miss.spare
    nearest = plan.schedule.days[Int(miss.day)]
    expect miss.spare == nearest.hours.minutes() - nearest.busy_minutes()
  }
}

// Every arrangement counts for the first ten batches. After those, the planner only promises to
// find a gap in a day as it stands.
fn has_room(schedule: Schedule, request: Request, entered: Week) -> Bool {
  frozen = schedule.days.flat_map(batches_on)
  if frozen.size < 10 { return model.can_fit(frozen + [request.batch], entered) }
  schedule.days.any(day => could_slip_in(request, day, entered))
}

// The batches that are waiting, from the one with the best claim on the next turn. The sort is
// stable, so makers who tie stay as they're listed, and so do each maker's batches.
fn queue_after(schedule: Schedule, entered: Week) -> List<Request> {
  waiting = entered.requests().filter(request => not schedule.has(request.batch.id))
  waiting.sorted_by(request => schedule.accounts[request.maker].total())
}

fn frozen_ids(schedule: Schedule) -> List<Int> { schedule.slots().map(it => it.request.batch.id) }

// Replays the rounds, and then the last try, in which nothing fits.
fn expect_fair_turns(plan: Plan) {
  var before = plan.pins_alone, first_misses = Map<Int, MissedTurn>()
  for count in 0..=plan.rounds.size {
    for request in queue_after(before, plan.week.as_played()) {
      if request == plan.rounds.get(count)?.winner { break }
      expect not has_room(before, request, plan.week)
      miss = MissedTurn { round: count + 1, used: before.accounts[request.maker] }
      if not first_misses.has(request.batch.id) { first_misses[request.batch.id] = miss }
    }

    round = plan.rounds.get(count) else break
    expect round.used == before.accounts
    expect frozen_ids(round.schedule).sorted()
      == (frozen_ids(before) + [round.winner.batch.id]).sorted()
    before = round.schedule
  }

  expect before == plan.schedule
  for note in plan.left_out { expect first_misses.get(note.request.batch.id) == note.turn }
}

test "nobody with a better claim is passed over while there's room" (
  wishes: List<Wish>,
  day_lengths: [u8; 3],
) {
  expect_fair_turns(plan_for(wishes, day_lengths))
}

test "nor are they in a crowded week, with its ties and second choices" (seed: u32) {
  set_time_limit(2m)
  expect_fair_turns(crowded_plan(seed, 6 + Int(seed) % 9))
}

// A crowded week of one to four days, with up to three pins.
fn crowded_plan(seed: u32, batch_count: Size) -> Plan {
  with_a_few_pins(seed, days => crowded_week(seed, batch_count, days))
}

fn with_a_few_pins(seed: u32, week_with_days: fn(Size) -> Week) -> Plan {
  var rng = random.stream(seed, 1)
  var plan = Plan(week_with_days(rng.between(1, 4)))
  for request in rng.sample(plan.week.requests(), rng.below(4)) {
    day = plan.week.open_days[rng.below(plan.week.open_days.size)].day
    plan = with_pin(plan, request.batch.id, day) catch _ { continue }
  }

  plan
}

// Every schedule that the page can show, including those in the replay.
fn schedules_of(plan: Plan) -> List<Frozen<Schedule>> {
  List.filled_by(plan.rounds.size + 1, count => plan.after_round(count)) + [plan.schedule]
}

fn batches_on(day: timetable.Timetable) -> List<Batch> { day.slots.map(slot => slot.request.batch) }

// Takes just the order of each day from the schedule, and works out the rest from the week.
fn expect_times_and_charges(schedule: Schedule, entered: Week) {
  var charged = Map<Int, Int>()
  expect schedule.days.map(day => day.hours) == entered.open_days
  for day in schedule.days {
    order = day.slots.map(slot => entered.makers[slot.request.maker].batches[slot.request.rank])
    expect batches_on(day) == order
    bills = model.bills(order, entered.times)
    var clock: Int = day.hours.opens
    for at, slot in day.slots {
      cleaning = model.cleaning_after(order[at].flavor, order.get(at + 1)?.flavor)
      start = model.first_start(order[at], clock, day.hours, entered)
      expect (some(slot.start), slot.wait, slot.cleaning) == (start, slot.start - clock, cleaning)
      expect slot.shares.map(share => (share.batch_id, share.minutes)) == bills[at]
      clock = slot.start + order[at].minutes + model.minutes_of(cleaning, entered.times)
      charged.get_or_insert(order[at].id, 0) += order[at].minutes
      for (id, minutes) in bills[at] { charged.get_or_insert(id, 0) += minutes }
    }

    expect clock <= day.hours.closes
  }

  expect schedule.accounts.map(account => account.total())
    == entered.makers.map(maker => maker.batches.sum(batch => charged.get(batch.id) else 0))
}

test "a crowded week is timed and charged as the model says, after every round" (seed: u32) {
  set_time_limit(2m)
  plan = crowded_plan(seed, 14)
  for schedule in schedules_of(plan) { expect_times_and_charges(schedule, plan.week.as_played()) }
}

test "so is a week with extreme hours and cleaning times" (
  wishes: List<Wish>,
  open_days: List<Hours>,
  times: CleaningTimes,
) {
  var entered = Week { ..plan_for(wishes, []).week, times }
  for hours in open_days { entered.set_hours(hours) }
  expect_times_and_charges(Plan(entered).schedule, entered)
}

test "every day of up to ten batches is in its shortest order, whatever was traded" {
  set_time_limit(2m)
  var sizes_seen = Set<Size>()
  for seed in 0..60 {
    plan = crowded_plan(u32(seed), 18)
    for day in Set.of(schedules_of(plan).flat_map(schedule => schedule.days)) {
      if day.slots.size > 10 { continue }
      expect model.is_least_time(batches_on(day), day.busy_minutes(), plan.week.times)
      sizes_seen.add(day.slots.size)
    }
  }

  expect sizes_seen.has(10)
}

fn with_limits_of_only(names: [Text], take entered: Week) -> Week {
  for edit maker in entered.makers {
    if not names.has(maker.name) { maker.limits.clear() }
  }

  entered
}

// Their hours are enough to keep the batches off the day, and wouldn't be without any one of them.
fn expect_just_these_in_the_way(names: [Text], batches: [Batch], hours: Hours, entered: Week) {
  expect not names.is_empty()
  expect not model.can_run_on(batches, hours, with_limits_of_only(names, entered))
  for name in names {
    expect model.can_run_on(
      batches,
      hours,
      with_limits_of_only(names.filter(it => it != name), entered),
    )
  }
}

// Sets the pin, and expects it to be kept if any order of that day's pins fits, and refused if not.
fn expect_pin_to_be_judged_right(edit plan: Plan, batch_id: Int, day: Weekday) {
  before = copy plan
  var entered = copy plan.week
  entered.set_pin(batch_id, day)
  pins = entered.makers.flat_map(maker => maker.batches).filter(batch => batch.pin == day)
  open = entered.open_days.first_where(hours => hours.day == day).map(it => it.closes - it.opens)
  revise(edit plan, entered) catch refusal {
    expect plan == before
    match refusal {
      :closed(named) => expect named == day and open is none
      :overbooked(named, needed, available) => {
        expect named == day and open == available and needed > available
        expect model.is_least_time(pins, needed, entered.times)
      }
      :away(named, maker, flavor) => {
        request = entered.request(batch_id) else panic("it was entered")
        expect (named, maker, flavor)
          == (day, entered.makers[request.maker].name, request.batch.flavor.name)
        expect model.is_away(
          entered.makers[request.maker],
          entered.hours_on(day) else panic("it's open"),
        )
      }
      :clash(named, makers) => {
        expect named == day
        expect_just_these_in_the_way(
          makers,
          pins,
          entered.hours_on(day) else panic("it's open"),
          entered,
        )
      }
    }

    return
  }

  expect plan.week == entered
  expect_times_and_charges(plan.schedule, entered)
  for request in entered.pinned() {
    expect schedules_of(plan).all(it => it.find(request.batch.id)?.0 == request.batch.pin)
  }
}

test "a pin is refused only if its day is closed, or no order of that day's pins fits" (seed: u32) {
  var rng = random.stream(seed, 2)
  var plan = Plan(crowded_week(seed, 10, rng.between(1, 3)))
  for request in rng.sample(plan.week.requests(), 10) {
    days = Weekday.all.filter(day => plan.week.hours_on(day) is not none or rng.chance(0.05))
    expect_pin_to_be_judged_right(edit plan, request.batch.id, days[rng.below(days.size)])
  }
}

// All that the page tells of a plan, but for its names and pins.
fn told(plan: Plan) -> List<Text> {
  var facts = List<Text>()
  for schedule in schedules_of(plan) {
    for day in schedule.days {
      for slot in day.slots {
        facts.push("{slot.request.batch.id} on {day.hours.day.name} at {slot.start}")
        facts += slot.shares.map(share => "{share.batch_id} pays {share.minutes}")
      }
    }

    facts += schedule.accounts.map(account => "{account.freezing} + {account.cleaning}")
  }

  facts += plan.rounds.map(round => "{round.winner.batch.id} wins")
  for note in plan.left_out {
    facts.push("{note.request.batch.id} misses round {note.turn.round} at {note.turn.used.total()}")
    if note.near_miss is some(miss) { facts.push("{miss.day.name}: {miss.needed} > {miss.spare}") }
  }

  facts
}

// Pins each frozen batch where it is, and then takes out the pins that are new, both in any order.
fn expect_pins_in_place_to_move_nothing(start: Plan, seed: u32) {
  var rng = random.stream(seed, 3), plan = copy start
  frozen = frozen_ids(start.schedule)
  for id in rng.sample(frozen, frozen.size) {
    day = start.schedule.find(id)?.0
    plan = with_pin(plan, id, day)
    expect plan.week.request(id)?.batch.pin == day
    expect told(plan) == told(start) and Plan(plan.week) == plan
  }

  for id in rng.sample(frozen, frozen.size) {
    plan = with_pin(plan, id, start.week.request(id)?.batch.pin)
    expect told(plan) == told(start) and Plan(plan.week) == plan
  }

  expect plan == start
}

test "pinning batches where they are moves nothing, and nor does unpinning them" (seed: u32) {
  set_time_limit(2m)
  expect_pins_in_place_to_move_nothing(crowded_plan(seed, 6 + Int(seed) % 9), seed)
}

test "that goes for all 23 of the sample's batches at once" {
  set_time_limit(2m)
  expect_pins_in_place_to_move_nothing(Plan(sample_week()), 1)
}

type Edit = rename_flavor | rename_maker | lengthen | add_allergen | add_maker | slow_the_wash

fn Edit.apply(self, edit entered: Week, batch_id: Int) {
  match self {
    :rename_flavor => entered.change_batch(batch_id, batch => batch.flavor.name += "!")
    :rename_maker => entered.makers[0].name += "!"
    :lengthen => entered.change_batch(batch_id, batch => batch.minutes += 1)
    :add_allergen => entered.change_batch(batch_id, batch => batch.flavor.allergens.push("soy"))
    :add_maker => entered.add_maker("Newcomer")
    :slow_the_wash => entered.times.wash += 1
  }
}

// `entered` has every pin as a plain one, and `played` is what it was when the rounds last had to
// be played.
test "the rounds are played afresh for just the changes that call for it" (seed: u32) {
  set_time_limit(2m)
  var rng = random.stream(seed, 4)
  var entered = crowded_week(seed, 8, rng.between(1, 3)), played = entered, plan = Plan(entered)
  for _ in 0..30 {
    batch = entered.requests()[rng.below(8)].batch
    var next = copy entered, moves_nothing = false
    if rng.chance(0.7) {
      day = plan.schedule.find(batch.id)?.0
      pin = [
        none,
        day,
        day,
        some(entered.open_days[rng.below(entered.open_days.size)].day),
      ][rng.below(4)]
      moves_nothing = if pin is none {
        played.request(batch.id)?.batch.pin is none
      } else {
        pin == day
      }

      next.set_pin(batch.id, pin)
      plan = with_pin(plan, batch.id, pin) catch _ {
        expect not moves_nothing and not pins_fit(next)
        continue
      }
    } else {
      change = Edit.all[rng.below(Edit.all.size)]
      moves_nothing = change is :rename_flavor | :rename_maker
      var edited = copy plan.week
      change.apply(edit edited, batch.id)
      change.apply(edit next, batch.id)
      revise(edit plan, edited) catch _ {
        expect not moves_nothing and not pins_fit(next)
        continue
      }
    }

    entered = next
    if not moves_nothing { played = entered }
    expect told(plan) == told(Plan(played)) and plan.week.with_pins_first() == entered
    expect entered.pinned().all(it => plan.schedule.find(it.batch.id)?.0 == it.batch.pin)
    expect Plan(read_week(json.encode(plan.week)) else panic("it can't be read")) == plan
  }
}

test "a save whose pin isn't really in place is played afresh, so that the pin is kept" {
  var edited = week_of([100], [[(lemon, 30), (pistachio, 30)], [(vanilla, 30)]])
  edited.set_pin(id_of(edited, "Pistachio"), :monday)
  expected = Plan(edited)
  edited.makers[0].batches[1].is_pinned_in_place = true
  expect Plan(edited) == expected
}

// Every batch is pinned to Monday, which closes as soon as they're done.
fn full_of_pins(seed: Int, count: Size) -> Week {
  var full = crowded_week(seed, count, 0)
  for request in full.requests() {
    full.change_batch(request.batch.id, batch => (batch.pin, batch.minutes) = (:monday, 15))
  }

  full.set_hours(Hours { day: :monday, opens: 0, closes: 1439 })
  full.set_hours(Hours {
    day: :monday,
    opens: 0,
    closes: Plan(full).schedule.days[0].busy_minutes(),
  })

  full
}

// An estimated order depends on which batches are listed first. So in these weeks, it used to
// refuse a new order of preference, or even the removal of a pin.
test "a day that's just full with thirteen pins can be reordered, or lose one" {
  set_time_limit(2m)
  var full = full_of_pins(each(22, 103), 13)
  plan = Plan(full)
  for request in full.requests() { expect with_pin(plan, request.batch.id, none) succeeds }
  full.makers[0].batches.reverse()
  full.makers[full.makers.size - 1].batches.reverse()
  expect pins_fit(full)
  expect Plan(full) succeeds
}

test "a day that's just full with 22 pins can lose one" {
  plan = Plan(full_of_pins(8, 22))
  for request in plan.week.requests() { expect with_pin(plan, request.batch.id, none) succeeds }
}

test "a day that's just full with 17 to 26 pins can be reordered, or lose any batch" {
  set_time_limit(4m)
  for seed in 0..30 {
    var full = full_of_pins(seed, 17 + seed % 10)
    full.makers.reverse()
    expect pins_fit(full)
    for request in full.requests() {
      var fewer = copy full
      fewer.remove_batch(request.batch.id)
      expect pins_fit(fewer)
    }
  }
}

// The exact search is proved, but too slow for the planner to use on days this long.
fn minutes_wasted(day: timetable.Timetable) -> Int {
  sequencer = Sequencer(day.slots.map(slot => slot.request), day.times)
  best = sequencer.shortest(List.filled_by(day.slots.size, at => at), most_searched: 16)
  day.busy_minutes() - sequencer.length(best)
}

test "a day of up to sixteen batches has no needless cleaning" {
  set_time_limit(4m)
  days = List.filled_by(100, seed => Plan(crowded_week(seed, 16, 1)).schedule.days[0])
  expect days.count(day => day.slots.size > 10) > 50
  expect days.map(minutes_wasted).filter(minutes => minutes > 0) == []
}

// Whether a batch was left out that some arrangement could hold, beside all that were frozen.
fn has_missed_room(plan: Plan) -> Bool {
  frozen = plan.schedule.days.flat_map(batches_on)
  plan.left_out.any(note => model.can_fit(frozen + [note.request.batch], plan.week))
}

test "room is found that no one move or swap would make" {
  mint = Flavor { name: "Mint", color: :mint, allergens: ["milk"] }
  banana = Flavor { name: "Banana", color: :yellow, allergens: ["milk"] }
  ube = Flavor { name: "Ube", color: :purple, allergens: ["milk"] }
  rhubarb = Flavor { name: "Rhubarb", color: :pink, allergens: ["milk", "egg"] }
  brownie = Flavor { name: "Brownie", color: :brown, allergens: ["milk", "egg", "wheat"] }
  plan = Plan(
    week_of([180, 120], [[(mint, 30), (banana, 30)], [(ube, 40), (rhubarb, 60), (brownie, 35)]])
  )
  expect plan.left_out.is_empty()
  expect plan.schedule.days.map(day => day.busy_minutes()) == [180, 105]
}

test "a week of up to ten batches leaves out only what no arrangement could hold" {
  set_time_limit(2m)
  for seed in 0..300 {
    expect not has_missed_room(crowded_plan(u32(seed), 10 - seed % 4))
  }
}

test "room is found even if it takes saving a cleaning to have enough spare minutes" {
  (mint, red) = (Flavor { ..lemon, color: :mint }, Flavor { ..lemon, color: :red })
  custard = Flavor { ..mint, allergens: ["egg"] }
  flavors = [mint, red, custard, mint, mint, red, lemon, mint, red, lemon]
  var entered = week_of([60, 68, 134], [flavors.map(flavor => (flavor, 7))])
  entered.makers[0].batches[5].minutes = 70
  expect Plan(entered).left_out.is_empty()
}

test "a crowded week of thirteen batches leaves out only what no arrangement could hold" {
  set_time_limit(4m)
  seeds = List.filled_by(100, seed => u32(seed))
  expect seeds.count(seed => has_missed_room(crowded_plan(seed, 13))) == 0
}

// The search has to stop somewhere. This counts what that costs, so that it can't grow unnoticed.
test "of 150 weeks of 18 to 30 batches that fit to the minute, just one has a batch left out" {
  set_time_limit(4m)
  weeks = List.filled_by(150, seed => made_to_measure(seed / 3, 3 + seed % 3))
  expect weeks.count(entered => not Plan(entered).left_out.is_empty()) == 1
}

// When each batch starts, and then what each maker is charged.
fn summary(entered: Week) -> Text {
  schedule = Plan(entered).schedule
  starts = schedule.slots()
    .map(slot => "{slot.flavor().name} {slot.start / 60}:{(slot.start % 60).zero_pad(2)}")
  "{starts.join(", ")}; {schedule.accounts.map(account => "{account.total()}").join(" ")}"
}

fn on_monday(from: Int, until: Int) -> List<Limit> { [only(:monday, from, until)] }

test "a late arrival goes last, unless waiting for her leaves time to save a wash" {
  expect summary(ann_and_bo([], [])) == "Vanilla 8:00, Pistachio 8:40; 60 70"
  expect summary(ann_and_bo(on_monday(oclock(10, 0), oclock(12, 0)), []))
    == "Pistachio 8:00, Vanilla 10:00; 80 90"
  expect summary(ann_and_bo(on_monday(oclock(9, 50), oclock(15, 0)), []))
    == "Vanilla 9:50, Pistachio 10:30; 60 70"
  expect summary(ann_and_bo(on_monday(oclock(9, 51), oclock(15, 0)), []))
    == "Pistachio 8:00, Vanilla 9:51; 80 90"
}

test "a maker who leaves early goes first, and is cleaned up after" {
  expect summary(ann_and_bo([], on_monday(oclock(7, 0), oclock(8, 50))))
    == "Pistachio 8:00, Vanilla 9:30; 80 90"
  expect summary(ann_and_bo([], on_monday(oclock(7, 0), oclock(8, 49)))) == "Vanilla 8:00; 80 0"
}

test "of two orders with the same cleaning, the one that ends earlier is taken" {
  var entered = ann_and_bo(on_monday(oclock(9, 0), oclock(12, 0)), [])
  entered.makers[1].batches[0].flavor = Flavor { ..vanilla, name: "Sweet Cream", color: :white }
  expect summary(entered) == "Sweet Cream 8:00, Vanilla 9:00; 60 70"
}

test "a wait doesn't replace a rinse" {
  var entered =
    ann_and_bo(on_monday(oclock(10, 0), oclock(12, 0)), on_monday(oclock(8, 0), oclock(9, 0)))
  entered.makers[1].batches[0].flavor = chocolate
  expect summary(entered) == "Chocolate 8:00, Vanilla 10:00; 60 80"
  expect Plan(entered).schedule.slots().map(it => (it.wait, it.cleaning))
    == [(0, :rinse), (60, :wash)]
}

test "an earlier batch moves to the day that the next maker can't come" {
  two_days = week_of([90, 90], [[(vanilla, 40)], [(pistachio, 50)]])
  expect flavors_by_day(Plan(limited(two_days, [[], [away(:tuesday)]])).schedule)
    == ["Pistachio", "Vanilla"]
  expect flavors_by_day(Plan(limited(two_days, [[], [away(:monday)]])).schedule)
    == ["Vanilla", "Pistachio"]
}

// The same as crowded_plan, but its makers have limits.
fn limited_plan(seed: u32, batch_count: Size) -> Plan {
  with_a_few_pins(seed, days => with_limits(crowded_week(seed, batch_count, days), seed))
}

test "around the makers' hours, turns, times and charges are as the model says" (seed: u32) {
  set_time_limit(3m)
  plan = limited_plan(seed, 6 + Int(seed) % 9)
  expect_fair_turns(plan)
  for schedule in schedules_of(plan) { expect_times_and_charges(schedule, plan.week.as_played()) }
}

test "and each day of up to ten batches is in its best order, whatever was traded" {
  set_time_limit(3m)
  var sizes_seen = Set<Size>()
  for seed in 0..60 {
    plan = limited_plan(u32(seed), 16)
    for day in Set.of(schedules_of(plan).flat_map(schedule => schedule.days)) {
      if day.slots.size > 10 { continue }
      expect model.best_order(batches_on(day), day.hours, plan.week) == batches_on(day)
      sizes_seen.add(day.slots.size)
    }
  }

  expect sizes_seen.has(10)
}

test "limits that don't cut into an open day change nothing" (seed: u32) {
  set_time_limit(2m)
  var entered = crowded_week(seed, 12, 1 + Int(seed) % 4)
  before = told(Plan(entered))
  entered.makers[0].limits = Weekday.all.map(day => if entered.hours_on(day) is some(hours) {
    only(day, 0, hours.closes)
  } else {
    away(day)
  })

  expect told(Plan(entered)) == before
}

test "and no crowded week of thirteen batches leaves out what some arrangement could hold" {
  set_time_limit(6m)
  seeds = List.filled_by(100, seed => u32(seed))
  expect seeds.count(seed => has_missed_room(limited_plan(seed, 13))) == 0
}

// Just the batches that a crowded week's plan had room for. Each maker can then come only around
// the times that it gave them, so the whole week is known to fit.
fn fitted_around(crowded: Week, margin: Int) -> Week {
  plan = Plan(crowded)
  var entered = copy plan.week
  for note in plan.left_out { entered.remove_batch(note.request.batch.id) }
  for day in plan.schedule.days {
    for maker in 0..entered.makers.size {
      own = day.slots.filter(slot => slot.request.maker == maker)
      entered.makers[maker].limits.push(match (own.first(), own.last()) {
        (some(first), some(last)) => {
          only(
            day.hours.day,
            max(first.start - margin, 0),
            min(last.cleaning_start() + margin, 1439),
          )
        }
        else => away(day.hours.day)
      })
    }
  }

  entered
}

// This too is a count of what the search misses, so that it can't grow unnoticed.
test "of 30 weeks that only just fit their makers' hours, six have a batch left out" {
  set_time_limit(4m)
  weeks = List.filled_by(30, seed => fitted_around(crowded_week(seed, 25, 2 + seed % 3), 10))
  expect weeks.count(entered => not Plan(entered).left_out.is_empty()) == 6
}

test "of two makers who share one hour, only one can be pinned" {
  hour = on_monday(oclock(8, 0), oclock(9, 0))
  free = Plan(ann_and_bo(hour, hour))
  expect flavors_by_day(free.schedule) == ["Vanilla"]
  plan = with_pin(free, id_of(free.week, "Pistachio"), :monday)
  expect plan.schedule.accounts.map(account => account.total()) == [0, 90]
  expect with_pin(plan, id_of(plan.week, "Vanilla"), :monday) fails PinRefusal.clash(:monday, [
    "Ann", "Bo",
  ])
}

test "an edit can't take a maker's hours from under a pin that's in place" {
  free = Plan(ann_and_bo(on_monday(oclock(10, 0), oclock(12, 0)), []))
  var plan = with_pin(free, id_of(free.week, "Vanilla"), :monday)
  expect told(plan) == told(free)
  expect revise(edit plan, limited(plan.week, [[away(:monday)]])) fails PinRefusal.away(
    :monday,
    "Ann",
    "Vanilla",
  )
  var shorter = copy plan.week
  shorter.open_days[0].closes = oclock(11, 19)
  expect revise(edit plan, shorter) fails PinRefusal.clash(:monday, ["Ann"])
  shorter.open_days[0].closes = oclock(11, 20)
  expect summary(shorter) == "Pistachio 8:00, Vanilla 10:00; 80 90"
}

test "around the makers' hours, a pin is refused only if no order keeps them, and names whose" (
  seed: u32,
) {
  set_time_limit(2m)
  var rng = random.stream(seed, 6)
  var plan = Plan(with_limits(crowded_week(seed, 10, rng.between(1, 2)), seed))
  for request in rng.sample(plan.week.requests(), 10) {
    day = plan.week.open_days[rng.below(plan.week.open_days.size)].day
    expect_pin_to_be_judged_right(edit plan, request.batch.id, day)
  }
}

test "and pinning batches where they are still moves nothing" (seed: u32) {
  set_time_limit(2m)
  expect_pins_in_place_to_move_nothing(limited_plan(seed, 6 + Int(seed) % 6), seed)
}

test "a change to a maker's limits plays the rounds afresh, even for a day that's closed" {
  free = Plan(ann_and_bo([], []))
  var plan = with_pin(free, id_of(free.week, "Pistachio"), :monday)
  expect winners(plan) == "Ann Bo"
  revise(edit plan, limited(plan.week, [[away(:sunday)]]))
  expect winners(plan) == "Ann"
}

// Past ten pins the order is an estimate. This counts how often that refuses pins that could fit.
test "a day whose 11 to 20 pins only just fit their makers' hours takes them all" {
  set_time_limit(4m)
  weeks = List.filled_by(40, seed => {
    var pinned = fitted_around(full_of_pins(seed, 11 + seed % 10), 0)
    pinned.makers.reverse()
    pinned
  })

  expect weeks.count(pinned => not pins_fit(pinned)) == 0
}

// How many minutes too short the day would be with this batch, if the makers could come at any
// time.
fn minutes_short(request: Request, day: timetable.Timetable) -> Int {
  batches = batches_on(day) + [request.batch]
  var minutes: Int = batches.sum(batch => batch.minutes) + day.times.wash
  while not model.can_run_in(batches, minutes, day.times) { minutes += 1 }
  minutes - day.hours.minutes()
}

fn expect_nearest_fits(plan: Plan) {
  for note in plan.left_out {
    days = plan.schedule.days.filter(
      day => model.keeps_hours([note.request.batch], day.hours, plan.week)
    )
    nearest = days.min_by(day => minutes_short(note.request, day))
    expect note.near_miss?.day == nearest?.hours.day
    (some(miss), some(day)) = (note.near_miss, nearest) else continue
    expect miss.needed - miss.spare == minutes_short(note.request, day)
    expect miss.in_the_way.is_empty() == (miss.needed > miss.spare)
    if miss.in_the_way.is_empty() { continue }
    expect_just_these_in_the_way(
      miss.in_the_way,
      batches_on(day) + [note.request.batch],
      day.hours,
      plan.week,
    )
  }
}

test "around the makers' hours, each note has the nearest fit, and what's in its way" (seed: u32) {
  set_time_limit(3m)
  expect_nearest_fits(limited_plan(seed, 8))
}

// With so few batches, some days are too short for a long one.
test "without limits too, the nearest fit is a day where the batch could run alone" (seed: u32) {
  set_time_limit(2m)
  expect_nearest_fits(crowded_plan(seed, 3 + Int(seed) % 6))
}

// Lists a few more batches anywhere. Each is too long for every day, or is for a new maker who
// can't come, or not for long enough.
fn with_hopeless_batches(take entered: Week, seed: u32) -> Week {
  var rng = random.stream(seed, 7)
  dee = entered.add_maker("Dee")
  var newcomer = entered.makers.remove(entered.makers.size - 1)
  for hours in entered.open_days {
    too_short = only(hours.day, hours.opens, hours.opens + rng.between(1, 19))
    newcomer.limits.push(if rng.chance(0.5) { away(hours.day) } else { too_short })
  }

  entered.makers.insert(rng.below(entered.makers.size + 1), newcomer)
  longest = entered.open_days.map(hours => hours.minutes()).max() else 0
  for _ in 0..rng.between(1, 6) {
    id = entered.makers[rng.below(entered.makers.size)].id
    entered.add_batch(id, peanut, if id == dee { 40 } else { longest - entered.times.wash + 1 })
    entered.change_maker(id, maker => {
      last = maker.batches.remove(maker.batches.size - 1)
      maker.batches.insert(rng.below(maker.batches.size + 1), last)
    })
  }

  entered
}

test "a batch that can never run has a note, and the rest is as if it weren't listed" {
  set_time_limit(4m)
  for seed in u32(0)..60 {
    start = if seed % 2 == 0 { crowded_plan(seed, 19) } else { limited_plan(seed, 19) }
    entered = with_hopeless_batches(start.week.with_pins_first(), seed)
    hopeless = entered.requests()
      .map(request => request.batch)
      .filter(batch => not entered.open_days.any(day => model.keeps_hours([batch], day, entered)))
    var without = copy entered, facts = told(Plan(entered))
    for batch in hopeless {
      without.remove_batch(batch.id)
      facts.remove(
        facts.find_where(it => it.starts_with("{batch.id} misses")) else panic("no note")
      )
    }

    expect not hopeless.is_empty() and facts == told(Plan(without))
  }
}
