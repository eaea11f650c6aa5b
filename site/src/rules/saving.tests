import ./examples { ann_and_bo, away, id_of, only, vanilla, with_pin }
import ./random_weeks { crowded_week, with_limits }
import ./sample { sample_week }

test "a week reads back, unless it has a pin that can't fit" {
  var saved = sample_week()
  saved.makers[0].batches[0].pin = :friday
  expect read_week(json.encode(saved)) == saved
  saved.close_day(:friday)
  expect read_week(json.encode(saved)) is none
  saved.makers[0].batches[0].is_pinned_in_place = true
  expect read_week(json.encode(saved)) is none
}

test "a pin that was saved before any could be in place is still placed first" {
  var pinned = sample_week()
  pinned.set_pin(id_of(pinned, "Sweet Cream"), :friday)
  old_text = json.encode(pinned).replace(`,"is_pinned_in_place":false`, "")
  expect not old_text.contains("in_place")
  plan = Plan(read_week(old_text) else panic("it can't be read"))
  expect plan.left_out.map(note => note.request.batch.flavor.name)
    == ["Amarena Cherry", "Banana", "Cookie Dough"]
}

// `days` has the ids of the batches that were pinned in place on each open day.
fn with_pins_in_place(take saved: Week, days: [List<Int>]) -> Week {
  for at, ids in days {
    day = saved.open_days[at].day
    for id in ids {
      saved.change_batch(id, batch => (batch.pin, batch.is_pinned_in_place) = (day, true))
    }
  }

  saved
}

fn opened(saved: Week) -> Plan {
  plan = Plan(read_week(json.encode(saved)) else panic("it can't be read"))
  expect plan.week.with_pins_first() == saved.with_pins_first()
  expect saved.pinned().all(it => plan.schedule.find(it.batch.id)?.0 == it.batch.pin)
  plan
}

// The sample had both on Friday while sorbets shared the closing wash. The rounds no longer do.
test "pins in place are kept, and placed first, if the rounds have changed since they were saved" {
  ids = ["Sweet Cream", "Matcha"].map(name => id_of(sample_week(), name))
  saved = with_pins_in_place(sample_week(), [[], [], [], ids])
  expect opened(saved) == Plan(saved.with_pins_first())
}

// Each of these weeks had such a first day while sorbets shared the closing wash. A pin's usual
// search can't fit it around the makers' hours.
test "a save with 23 pins in place that only just fit one day opens, and can be saved again" {
  set_time_limit(2m)
  (crowded, ids) = each(
    (
      with_limits(crowded_week(174, 26, 1), 174),
      [6, 22, 21, 23, 24, 8, 12, 13, 3, 10, 19, 28, 18, 4, 16, 9, 7, 17, 14, 20, 15, 11, 5],
    ),
    (
      with_limits(crowded_week(48, 34, 2), 48),
      [35, 6, 22, 30, 23, 28, 18, 20, 27, 33, 38, 26, 19, 14, 25, 7, 17, 8, 15, 12, 13, 9, 10],
    ),
  )
  saved = with_pins_in_place(crowded, [ids])
  expect not pins_fit(saved)
  var plan = opened(saved)
  last_day = copy plan.schedule.days[plan.schedule.days.size - 1]
  for slot in last_day.slots {
    plan = with_pin(plan, slot.request.batch.id, last_day.hours.day)
  }

  var renamed = copy plan.week
  renamed.makers[0].name = "Ann"
  plan = plan.accept_edit(renamed).plan()
  expect plan.week == renamed and opened(renamed) == plan
}

// These were Tuesday's batches while Dee's could still change the others' plan.
test "a week that was saved with a batch that can never run opens with its pins" {
  var saved = sample_week()
  dee = saved.add_maker("Dee")
  saved.add_batch(dee, vanilla, 40)
  saved.makers[6].limits = saved.open_days.map(hours => away(hours.day))
  plan = opened(with_pins_in_place(saved, [[14, 8, 10, 29, 28, 30, 31]]))
  expect plan.week.pinned().size == 7
}

test "a week that was saved before makers had limits has none" {
  old_text = json.encode(sample_week()).replace(`,"limits":[]`, "")
  expect not old_text.contains("limits") and read_week(old_text) == sample_week()
}

test "limits read back, unless a day has two, or a stretch ends as it starts" {
  saved = json.encode(ann_and_bo([only(:monday, 600, 720), away(:sunday)], []))
  expect read_week(saved)?.makers[0].limits == [only(:monday, 600, 720), away(:sunday)]
  expect read_week(saved.replace("sunday", "monday")) is none
  expect read_week(saved.replace(`"until":720`, `"until":600`)) is none
}

expect read_week(`{"times":{"rinse":10,"wash":0}}`) is none
expect read_week(`{"makers":[{"id":1,"name":"Ann"}],"next_id":1}`) is none
