// The page's state: the current plan, whose week is saved in the browser.
import storage
import extra/undo
import widgets/toasts
import ./rules/fresh_start { FreshStart }
import ./rules/merging_weeks { Conflict, accept_both }
import ./rules/plan { Plan, Revision, plan_without_pins }
import ./rules/refusals { PinRefusal }
import ./rules/sample { sample_week }
import ./rules/saving { read_week }
import ./rules/week { Week, Weekday }
import ./words/pins { outcome, why_refused }

live saved = storage.slot("week", sample_week(), from_text: read_week, on.outside_change: hear())

pub var current = Revision.as_before(@saved.value).plan()

// What the plan would be with no pins, if it has any. As a live value it would hold up drawing.
pub var unpinned = without_pins(@current)

// What another tab has saved, until this one has planned it and drawn it.
var news: Week? = none
var saves_waiting = 0

// The history leads back from `own_week`, which is the current one unless there's news.
var history = undo.History<Week>.new(max_steps: 200)
var own_week = @current.week

pub live can_undo = @history.can_undo()
pub live can_redo = @history.can_redo()
pub live is_save_unreadable = @saved.is_unreadable

fn without_pins(plan: Plan) -> Plan? {
  if plan.week.pinned().is_empty() { none } else { plan_without_pins(plan.week) }
}

fn hear() { @news = @saved.value }

// Clicks and keys wait while the page plans or draws, and so does word of other tabs' saves. This
// lets them in, which the browser does in that order.
pub fn take_a_breath() { await sleep(0s) }

// A click that had to wait acts on what the manager saw when she made it.
task follow_other_tabs {
  run while @saves_waiting == 0
  restart on @news

  week = copy (@news else return)
  plan = Revision.as_before(week).plan()
  plans = (plan, without_pins(plan))
  await take_a_breath()
  (@current, @unpinned) = plans
  await next_draw()
  await take_a_breath()
  @history.clear()
  (@own_week, @news) = (@current.week, none)
}

// A breath can itself be held up by a click, so it takes two in a row that bring nothing new.
fn newest_week() -> Week {
  var quiet_breaths = 0
  while quiet_breaths < 2 {
    before = copy @news
    await take_a_breath()
    @saved.read_again()
    quiet_breaths = if @news == before { quiet_breaths + 1 } else { 0 }
  }

  @news else @current.week
}

// If planning panics, the week mustn't stay saved, since the page could never open it.
fn write_and_plan(revision: Revision, replaced: Week) {
  week = revision.week()
  on_exit(() => if @current.week.with_pins_first() != week.with_pins_first() {
    @saved.set(replaced)
  })

  @saved.set(week)
  @current = revision.plan()
  @unpinned = without_pins(@current)
}

// Saves a change that was made to `was`, on top of any that has been saved since, and then plans
// it. Nothing slow may come between the last look at the save and the write. It returns the week
// that it replaced. If it fails, nothing has changed.
fn save(was: Week, ours: Revision) -> Week fails Conflict | PinRefusal {
  @saves_waiting += 1
  on_exit(() => @saves_waiting -= 1)
  var replaced = was, revision = ours
  loop {
    newest = await newest_week()
    if newest == replaced { break }
    (replaced, revision) = (newest, accept_both(was, ours.week(), newest))
  }

  write_and_plan(revision, replaced)

  // Undo would erase the other tab's work.
  if replaced != @own_week { @history.clear() }
  (@own_week, @news) = (@current.week, none)
  replaced
}

fn save_as_a_step(was: Week, ours: Revision) -> ignorable Week fails Conflict | PinRefusal {
  replaced = await save(was, ours)
  if @current.week != replaced { @history.record(replaced) }
  replaced
}

pub fn warn(text: Str) { toasts.show(text, kind: :warning, duration: 10s) }

fn report_conflict() {
  warn("Another window has changed the week, so your change wasn’t kept.")
}

fn refuse(refusal: PinRefusal) { warn("{why_refused(refusal)} The plan is unchanged.") }

pub type Direction = back | forward

pub action step_through_history(direction: Direction) {
  queue if running

  await until @saves_waiting == 0
  was = copy @own_week
  var week = copy was
  has_moved = if direction == :back { @history.undo(edit week) } else { @history.redo(edit week) }
  if not has_moved { return }
  _ = await save(was, :as_before(week)) catch failure {
    match failure {
      Conflict(_) => report_conflict()
      PinRefusal(refusal) => refuse(refusal)
    }
  }
}

// Changes the week, saves it and plans it. If that fails, nothing has changed. Nor has it if
// another tab's change is in the way, which the manager is told, and then this returns false.
pub fn try_change(make_change: fn(edit Week)) -> Bool fails PinRefusal {
  was = copy @current.week
  var week = copy was
  make_change(edit week)
  if week == was { return true }
  await save_as_a_step(was, @current.accept_edit(week)) catch Conflict(_) {
    report_conflict()
    return false
  }

  true
}

// The same, but it shows a refusal to the manager too.
pub fn change(make_change: fn(edit Week)) -> ignorable Bool {
  await try_change(make_change) catch refusal {
    refuse(refusal)
    false
  }
}

pub fn set_pin(batch_id: Int, pin: Weekday?) {
  before = copy @current
  request = before.week.request(batch_id) else return report_conflict()
  replaced = await save_as_a_step(before.week, before.accept_pin(batch_id, pin)) catch failure {
    return match failure {
      Conflict(_) => report_conflict()
      PinRefusal(refusal) => refuse(refusal)
    }
  }

  state = if pin is some(day) { "pinned to {day.label}" } else { "unpinned" }
  effect = if replaced == before.week {
    outcome(before, @current)
  } else {
    "The plan has another new change in it too."
  }

  toasts.show("{request.batch.flavor.name} is {state}. {effect}", duration: 8s)
}

// This is for a change that throws much away, so it says how to get that back.
pub fn start_over(start: FreshStart) {
  before = copy @current.week
  is_kept = await change(week => start.apply(edit week))
  if is_kept and @current.week != before {
    toasts.show("{start.news} Undo brings back what was here.")
  }
}
