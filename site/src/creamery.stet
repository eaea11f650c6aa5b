// The page's state.
import ./rules/plan { plan_without_pins }
import ./rules/sample { sample_week }

pub var current = plan_without_pins(sample_week())
