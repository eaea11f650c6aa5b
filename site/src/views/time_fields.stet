// What the forms for the freezer's hours and a maker's have in common.
import time { TimeOfDay }
import ../rules/week { ClockTime }

pub data Mistake { message: Text }

pub fn to_field(minutes: ClockTime) -> TimeOfDay? { TimeOfDay.of(minutes / 60, minutes % 60, 0) }

pub fn from_field(entry: TimeOfDay?) -> ClockTime? {
  entry.map(it => ClockTime(it.hour * 60 + it.minute))
}
