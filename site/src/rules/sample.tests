import ./plan { Plan }

test "the sample asks for more than fits, so that there's something to settle" {
  expect sample_week().is_consistent()
  expect not Plan(sample_week()).left_out.is_empty()
}

test "the sample has room for Banana, though it takes many moves to make it" {
  plan = Plan(sample_week())
  expect plan.left_out.map(note => note.request.batch.flavor.name)
    == ["Amarena Cherry", "Butter Pecan"]
}
