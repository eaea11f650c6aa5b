import ./examples { ann_and_bo, away, id_of, only }
import ./sample { sample_week }

test "a week reads back, unless it has a pin that can't fit" {
  var saved = sample_week()
  saved.makers[0].batches[0].pin = :friday
  expect read_week(json.encode(saved)) == saved
  saved.close_day(:friday)
  expect read_week(json.encode(saved)) is none
  saved.makers[0].batches[0].is_pinned_in_place = true
  expect read_week(json.encode(saved)) is none
}

test "a pin that was saved before any could be in place is still placed first" {
  var pinned = sample_week()
  pinned.set_pin(id_of(pinned, "Sweet Cream"), :friday)
  old_text = json.encode(pinned).replace(`,"is_pinned_in_place":false`, "")
  expect not old_text.contains("in_place")
  plan = Plan(read_week(old_text) else panic("it can't be read"))
  expect plan.left_out.map(note => note.request.batch.flavor.name)
    == ["Amarena Cherry", "Banana", "Cookie Dough"]
}

test "a week that was saved before makers had limits has none" {
  old_text = json.encode(sample_week()).replace(`,"limits":[]`, "")
  expect not old_text.contains("limits") and read_week(old_text) == sample_week()
}

test "limits read back, unless a day has two, or a stretch ends as it starts" {
  saved = json.encode(ann_and_bo([only(:monday, 600, 720), away(:sunday)], []))
  expect read_week(saved)?.makers[0].limits == [only(:monday, 600, 720), away(:sunday)]
  expect read_week(saved.replace("sunday", "monday")) is none
  expect read_week(saved.replace(`"until":720`, `"until":600`)) is none
}

expect read_week(`{"times":{"rinse":10,"wash":0}}`) is none
expect read_week(`{"makers":[{"id":1,"name":"Ann"}],"next_id":1}`) is none
