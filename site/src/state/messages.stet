// The messages that tell the manager what became of a change.
import widgets/toasts
import ../rules/fresh_start { FreshStart }
import ../rules/merging_weeks { Conflict }
import ../rules/refusals { PinRefusal }
import ../rules/week { Batch, Weekday }
import ../words/pins { why_refused }

fn warn(text: Str) { toasts.show(text, kind: :warning, duration: 10s) }

// Makes the change and returns true, or else tells her why it wasn't kept.
pub fn report_failure(change: fn() fails Conflict | PinRefusal) -> ignorable Bool {
  await change() catch failure {
    match failure {
      Conflict(_) => report_conflict()
      PinRefusal(refusal) => warn("{why_refused(refusal)} The plan is unchanged.")
    }

    return false
  }

  true
}

pub fn report_conflict() {
  warn("Another window has changed the week, so your change wasn’t kept.")
}

pub fn report_removal() { warn("Another window has removed what you had open.") }

// There's no `outcome` to give if the pin was saved on top of another change.
pub fn announce_pin(batch: Batch, pin: Weekday?, outcome: Text?) {
  state = if pin is some(day) { "pinned to {day.label}" } else { "unpinned" }
  effect = outcome else "The plan has another new change in it too."
  toasts.show("{batch.flavor.name} is {state}. {effect}", duration: 8s)
}

// It throws much away, so this says how to get that back.
pub fn announce_fresh_start(start: FreshStart) {
  toasts.show("{start.news} Undo brings back what was here.")
}
