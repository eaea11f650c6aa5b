import ./plan { Plan }

test "the sample asks for more than fits, so that there's something to settle" {
  expect sample_week().is_consistent()
  expect not Plan(sample_week()).left_out.is_empty()
}
