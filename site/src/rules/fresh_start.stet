// The ways to throw a week away, and what each would cost.
import ./sample { sample_week }
import ./week { Week }

pub table FreshStart | command: Str            | news: Str {
  next_week          | "Start next week"       | "The batches are cleared."
  no_makers          | "Start with no makers"  | "The makers are cleared."
  sample             | "Bring back the sample" | "This is the sample week."
}

pub fn FreshStart.apply(self, edit week: Week) {
  match self {
    :next_week => week.remove_all_batches()
    :no_makers => week.makers.clear()
    :sample => week = sample_week()
  }
}

pub data Loss { makers: Size, batches: Size }

// It's none if nothing would go, or only the untouched sample, which can always be brought back.
pub fn FreshStart.loss(self, week: Week) -> Loss? {
  makers = if self == :next_week { 0 } else { week.makers.size }
  batches = week.requests().size
  if makers + batches == 0 or week == sample_week() { none } else { Loss { makers, batches } }
}
