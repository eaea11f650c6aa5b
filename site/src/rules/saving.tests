import ./examples { id_of }
import ./sample { sample_week }

test "a week reads back, unless it has a pin that can't fit" {
  var saved = sample_week()
  saved.makers[0].batches[0].pin = :friday
  expect read_week(json.encode(saved)) == saved
  saved.close_day(:friday)
  expect read_week(json.encode(saved)) is none
  saved.makers[0].batches[0].is_pinned_in_place = true
  expect read_week(json.encode(saved)) is none
}

test "a pin that was saved before any could be in place is still placed first" {
  var pinned = sample_week()
  pinned.set_pin(id_of(pinned, "Sweet Cream"), :friday)
  old_text = json.encode(pinned).replace(`,"is_pinned_in_place":false`, "")
  expect not old_text.contains("in_place")
  plan = Plan(read_week(old_text) else panic("it can't be read"))
  expect plan.left_out.map(note => note.request.batch.flavor.name)
    == ["Amarena Cherry", "Banana", "Cookie Dough"]
}

expect read_week(`{"times":{"rinse":10,"wash":0}}`) is none
expect read_week(`{"makers":[{"id":1,"name":"Ann"}],"next_id":1}`) is none
