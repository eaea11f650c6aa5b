// The page's state: the current plan, whose week is saved in the browser.
import storage
import widgets/toasts
import ./rules/plan { PinRefusal, Plan }
import ./rules/sample { sample_week }
import ./rules/saving { read_week }
import ./rules/week { Week, Weekday }
import ./words/pins { outcome, why_refused }

live saved = storage.slot("week", sample_week(), from_text: read_week, on.outside_change: reload())

pub var current = plan_again(@saved.value)
pub live is_save_unreadable = @saved.is_unreadable

// This is for a week whose pins are known to fit.
fn plan_again(week: Week) -> Plan {
  Plan(week) catch _ { panic("a week that was accepted before has been refused") }
}

fn reload() { @current = plan_again(@saved.value) }

// Changes the week, plans it afresh and saves it. If that fails, nothing has changed.
pub fn try_change(make_change: fn(edit Week)) fails PinRefusal {
  var week = copy @current.week
  make_change(edit week)
  if week == @current.week { return }
  @current.revise(week)
  @saved.set(week)
}

// The same, but it shows a refusal to the manager, and then returns false.
pub fn change(make_change: fn(edit Week)) -> ignorable Bool {
  try_change(make_change) catch refusal {
    toasts.show("{why_refused(refusal)} The plan is unchanged.", kind: :warning, duration: 10s)
    return false
  }

  true
}

pub fn set_pin(batch_id: Int, pin: Weekday?) {
  before = copy @current
  request = before.week.request(batch_id) else return
  if not change(week => week.set_pin(batch_id, pin)) { return }
  state = if pin is some(day) { "pinned to {day.label}" } else { "unpinned" }
  toasts.show("{request.batch.flavor.name} is {state}. {outcome(before, @current)}", duration: 8s)
}
