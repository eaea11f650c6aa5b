// The plan that's shown. It's replaced when this window saves a change, or when another has.
import ../rules/merging_weeks { Conflict, accept_both }
import ../rules/plan { Plan, Revision, plan_without_pins }
import ../rules/refusals { PinRefusal }
import ../rules/week { Week }
import ./breathing { take_a_breath }
import ./history
import ./stored_week

pub var current = Revision.as_before(stored_week.latest).plan()

// What the plan would be with no pins, if it has any. As a live value it would hold up drawing.
pub var unpinned = without_pins(@current)

var saves_waiting = 0
pub live is_saving = @saves_waiting > 0

fn without_pins(plan: Plan) -> Plan? {
  if plan.week.pinned().is_empty() { none } else { plan_without_pins(plan.week) }
}

// A save takes in the news itself, so this stands aside for one. The breaths let a click that had
// to wait act on what the manager saw when she made it.
task follow_other_windows {
  run while not @is_saving
  restart on stored_week.news

  plan = Revision.as_before(stored_week.news else return).plan()
  plans = (plan, without_pins(plan))
  await take_a_breath()
  (@current, @unpinned) = plans
  await next_draw()
  await take_a_breath()
  history.forget()
  stored_week.forget_news()
}

// Saves a change that was made to `was`, on top of any that has been saved since, and then plans
// it. Nothing slow may come between the last look at the save and the write. It returns the week
// that it replaced. If it fails, nothing has changed.
pub fn save(was: Week, ours: Revision) -> Week fails Conflict | PinRefusal {
  @saves_waiting += 1
  on_exit(() => @saves_waiting -= 1)
  var replaced = was, revision = ours
  loop {
    await stored_week.listen_for_news()
    newest = copy (stored_week.news else @current.week)
    if newest == replaced { break }
    (replaced, revision) = (newest, accept_both(was, ours.week(), newest))
  }

  write_and_plan(revision, replaced)
  history.note_save(replaced, @current.week)
  stored_week.forget_news()
  replaced
}

// If planning panics, the week mustn't stay saved, since the page could never open it.
fn write_and_plan(revision: Revision, replaced: Week) {
  week = revision.week()
  on_exit(() => if @current.week.with_pins_first() != week.with_pins_first() {
    stored_week.write(replaced)
  })

  stored_week.write(week)
  @current = revision.plan()
  @unpinned = without_pins(@current)
}
