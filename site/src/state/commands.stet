// All that the manager can do to the week. A change that isn't kept changes nothing.
import ../rules/fresh_start { FreshStart }
import ../rules/merging_weeks { Conflict }
import ../rules/plan { Revision }
import ../rules/refusals { PinRefusal }
import ../rules/week { Week, Weekday }
import ../words/pins { outcome }
import ./creamery
import ./history { Direction }
import ./messages { report_failure }

fn save_as_a_step(was: Week, ours: Revision) -> ignorable Week fails Conflict | PinRefusal {
  replaced = await creamery.save(was, ours)
  history.add_step(replaced)
  replaced
}

// Edits the week, saves it and plans it. A form calls this, to show a refusal in its own way.
pub fn try_change<E>(make_change: fn(edit Week) fails E) fails E | Conflict | PinRefusal {
  was = copy creamery.current.week
  var week = copy was
  make_change(edit week)
  if week != was {
    await save_as_a_step(was, creamery.current.accept_edit(week))
  }
}

// The same, but a failure is shown as a message. It returns whether the change was kept.
pub fn change(make_change: fn(edit Week)) -> ignorable Bool {
  await report_failure(() => await try_change(make_change))
}

pub fn set_pin(batch_id: Int, pin: Weekday?) {
  await report_failure(() => {
    before = copy creamery.current
    request = before.week.request(batch_id) else fail Conflict {}
    replaced = await save_as_a_step(before.week, before.accept_pin(batch_id, pin))
    effect = if replaced == before.week { some(outcome(before, creamery.current)) } else { none }
    messages.announce_pin(request.batch, pin, effect)
  })
}

pub fn start_over(start: FreshStart) {
  before = copy creamery.current.week
  is_kept = await change(week => start.apply(edit week))
  if is_kept and creamery.current.week != before { messages.announce_fresh_start(start) }
}

pub action step_through_history(direction: Direction) {
  queue if running

  await until not creamery.is_saving
  step = history.take_step(direction) else return
  await report_failure(() => _ = await creamery.save(step.from, :as_before(step.to)))
}
