import ./examples { lemon, pistachio, vanilla, week_of }

test "each maker is charged for their freezing and their shares, on every day" {
  week = week_of([300, 300], [[(vanilla, 30), (lemon, 20)], [(pistachio, 45), (pistachio, 15)], []])
  requests = week.requests()
  monday = Timetable(week.open_days[0], week.times, [requests[0], requests[2], requests[1]])
  tuesday = Timetable(week.open_days[1], week.times, [requests[3]])
  schedule = Schedule([monday else panic("it should fit"), tuesday else panic("it should fit")], 3)

  // Lemon lacks milk too, so vanilla shares the wash before it.
  expect schedule.accounts.map(it => (it.freezing, it.cleaning)) == [(50, 60), (60, 60), (0, 0)]
  expect schedule.find(requests[3].batch.id)?.0 == Weekday.tuesday
  expect not schedule.has(99)
}
