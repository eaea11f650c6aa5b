import ./examples {
  ann_and_bo, away, cassis, chocolate, lemon, oclock, only, peanut, pistachio, vanilla, week_of,
}
import ./flavor { Flavor }
import ./week { Limit }

// Each batch takes half an hour.
fn day_of(length: Int, flavors: [Flavor]) -> Timetable? {
  week = week_of([length], [flavors.map(it => (it, 30))])
  Timetable(week.open_days[0], week.times, week.requests())
}

// For each cleaning, the positions of the batches that pay for it, and what each pays.
fn bills(flavors: [Flavor]) -> List<List<(Int, Int)>> {
  day = day_of(600, flavors) else panic("it should fit")
  first_id = day.slots[0].request.batch.id
  cleaned = day.slots.filter(slot => slot.cleaning != :nothing)
  cleaned.map(slot => slot.shares.map(share => (share.batch_id - first_id, share.minutes)))
}

test "a day has the cleaning that its order needs, and ends with a wash" {
  day = day_of(240, [cassis, vanilla, pistachio, lemon]) else panic("it should fit")
  expect day.slots.map(slot => slot.start) == [480, 520, 550, 620]
  expect day.slots.map(slot => slot.cleaning) == [:rinse, :nothing, :wash, :wash]
  expect day.hours.closes - day.end() == 30
}

test "the closing wash has to fit too" {
  expect day_of(70, [vanilla]) is not none
  expect day_of(69, [vanilla]) is none
  expect day_of(1, [])?.busy_minutes() == 0
}

test "a wash is charged to the batches that have the allergen" {
  expect bills([vanilla, pistachio, pistachio, peanut]) == [[(1, 20), (2, 20)], [(3, 40)]]
}

test "a rinse doesn't let a batch off the next wash" {
  expect bills([chocolate, vanilla, lemon]) == [[(0, 10)], [(0, 20), (1, 20)], [(2, 40)]]
}

test "the closing wash is shared, to the minute, by the batches since the last one" {
  expect bills([peanut, vanilla, vanilla, chocolate]) == [[(0, 40)], [(1, 14), (2, 13), (3, 13)]]
}

test "a batch with no allergens is let off the closing wash, and its odd minutes, but not a rinse" {
  expect bills([peanut, lemon, vanilla, chocolate]) == [[(0, 40)], [(2, 20), (3, 20)]]
  expect bills([lemon, cassis, vanilla, vanilla, chocolate])
    == [[(1, 10)], [(2, 14), (3, 13), (4, 13)]]
}

test "a batch is let off the closing wash by its allergens, whatever it's called" {
  almond_sorbet = Flavor { ..lemon, allergens: ["almond"] }
  vegan_vanilla = Flavor { ..vanilla, allergens: [] }
  expect bills([vegan_vanilla, almond_sorbet]) == [[(1, 40)]]
}

test "if no batch since the last wash has an allergen, they share the closing wash after all" {
  expect bills([lemon, lemon, cassis]) == [[(0, 14), (1, 13), (2, 13)]]
  expect bills([peanut, lemon, cassis]) == [[(0, 40)], [(1, 20), (2, 20)]]
}

test "a rinse is charged to the batches whose color would show" {
  expect bills([lemon, cassis, cassis, lemon])[0] == [(1, 5), (2, 5)]
}

test "a day is refused only if it's too long" (flavors: List<Flavor>, length: u8) {
  week = week_of([], [flavors.map(it => (it, 30))])
  is_too_long = minutes_needed(week.requests(), week.times) > Int(length) * 3 + 1
  expect (day_of(Int(length) * 3 + 1, flavors) is none) == is_too_long
}

fn pistachio_then_vanilla(anns: List<Limit>, bos: List<Limit>) -> Timetable? {
  entered = ann_and_bo(anns, bos)
  Timetable(entered.open_days[0], entered.times, entered.requests().reversed())
}

test "the freezer is washed at once, and then waits for the next maker at nobody's cost" {
  day = pistachio_then_vanilla([only(:monday, oclock(10, 0), oclock(12, 0))], [])
    else panic("it should fit")
  expect day.slots.map(slot => (slot.wait, slot.start)) == [(0, oclock(8, 0)), (30, oclock(10, 0))]
  expect day.slots.map(slot => slot.cleaning_minutes) == [40, 40]
  expect (day.busy_minutes(), day.end()) == (170, oclock(11, 20))
}

test "a maker has to be there for their batch, but not for its cleaning" {
  expect pistachio_then_vanilla([], [only(:monday, oclock(7, 0), oclock(8, 50))]) is not none
  expect pistachio_then_vanilla([], [only(:monday, oclock(7, 0), oclock(8, 49))]) is none
  expect pistachio_then_vanilla([], [away(:monday)]) is none
}

test "a wait can push the closing wash past closing time" {
  expect pistachio_then_vanilla([only(:monday, oclock(10, 40), oclock(15, 0))], []) is not none
  expect pistachio_then_vanilla([only(:monday, oclock(10, 41), oclock(15, 0))], []) is none
}
