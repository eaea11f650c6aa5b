import json
import ./pinning { pins_fit }
import ./plan { Plan }
import ./week { Week }

// Saved text may have been changed by hand, so this returns only a week that can be planned.
pub fn read_week(text: Str) -> Week? {
  week = try json.try_decode<Week>(text)
  if week.is_consistent() and can_be_planned(week) { week } else { none }
}

// It's quicker to place just the pins. But a long day's order is an estimate, which might not hold
// all the batches that have been pinned in place there.
fn can_be_planned(week: Week) -> Bool {
  if pins_fit(week) { return true }
  _ = Plan(week) catch _ { return false }
  true
}
