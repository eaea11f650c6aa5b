// The page's state: the current plan, whose week is saved in the browser.
import storage
import ./rules/plan { Plan }
import ./rules/sample { sample_week }
import ./rules/saving { read_week }
import ./rules/week { Week }

live saved = storage.slot("week", sample_week(), from_text: read_week, on.outside_change: reload())

pub var current = plan_again(@saved.value)
pub live is_save_unreadable = @saved.is_unreadable

// This is for a week whose pins are known to fit.
fn plan_again(week: Week) -> Plan {
  Plan(week) catch _ { panic("a week that was accepted before has been refused") }
}

fn reload() { @current = plan_again(@saved.value) }
