import ./sample { sample_week }

test "a week reads back, unless it has a pin that can't fit" {
  var saved = sample_week()
  saved.makers[0].batches[0].pin = :friday
  expect read_week(json.encode(saved)) == saved
  saved.close_day(:friday)
  expect read_week(json.encode(saved)) is none
}

expect read_week(`{"times":{"rinse":10,"wash":0}}`) is none
expect read_week(`{"makers":[{"id":1,"name":"Ann"}],"next_id":1}`) is none
