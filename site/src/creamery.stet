// The page's state: the current plan, whose week is saved in the browser.
import storage
import extra/undo
import widgets/toasts
import ./rules/fresh_start { FreshStart }
import ./rules/plan { PinRefusal, plan_again }
import ./rules/sample { sample_week }
import ./rules/saving { read_week }
import ./rules/week { Week, Weekday }
import ./words/pins { outcome, why_refused }

live saved = storage.slot("week", sample_week(), from_text: read_week, on.outside_change: reload())

pub var current = plan_again(@saved.value)
var history = undo.History<Week>.new(max_steps: 200)

pub live can_undo = @history.can_undo()
pub live can_redo = @history.can_redo()
pub live is_save_unreadable = @saved.is_unreadable

// Another tab has saved, and Undo here would erase its work.
fn reload() {
  @current = plan_again(@saved.value)
  @history.clear()
}

pub type Direction = back | forward

pub fn step_through_history(direction: Direction) {
  var week = copy @current.week
  has_moved = if direction == :back { @history.undo(edit week) } else { @history.redo(edit week) }
  if not has_moved { return }
  @current = plan_again(week)
  @saved.set(week)
}

fn save_change_from(before: Week) {
  if @current.week == before { return }
  @history.record(before)
  @saved.set(@current.week)
}

fn refuse(refusal: PinRefusal) {
  toasts.show("{why_refused(refusal)} The plan is unchanged.", kind: :warning, duration: 10s)
}

// Changes the week, plans it and saves it. If that fails, nothing has changed.
pub fn try_change(make_change: fn(edit Week)) fails PinRefusal {
  before = copy @current.week
  var week = copy before
  make_change(edit week)
  if week == before { return }
  @current = @current.accept_edit(week).plan()
  save_change_from(before)
}

// The same, but it shows a refusal to the manager, and then returns false.
pub fn change(make_change: fn(edit Week)) -> ignorable Bool {
  try_change(make_change) catch refusal {
    refuse(refusal)
    return false
  }

  true
}

pub fn set_pin(batch_id: Int, pin: Weekday?) {
  before = copy @current
  request = before.week.request(batch_id) else return
  @current = before.with_pin(batch_id, pin) catch refusal { return refuse(refusal) }
  save_change_from(before.week)
  state = if pin is some(day) { "pinned to {day.label}" } else { "unpinned" }
  toasts.show("{request.batch.flavor.name} is {state}. {outcome(before, @current)}", duration: 8s)
}

// This is for a change that throws much away, so it says how to get that back.
pub fn start_over(start: FreshStart) {
  before = copy @current.week
  change(week => start.apply(edit week))
  if @current.week != before { toasts.show("{start.news} Undo brings back what was here.") }
}
