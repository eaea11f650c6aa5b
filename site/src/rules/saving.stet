import json
import ./plan { pins_fit }
import ./week { Week }

// Saved text may have been changed by hand, so this returns only a week that can be planned.
pub fn read_week(text: Str) -> Week? {
  week = try json.try_decode<Week>(text)
  if week.is_consistent() and pins_fit(week) { week } else { none }
}
