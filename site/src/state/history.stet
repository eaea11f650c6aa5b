// The weeks that Undo and Redo lead to. They hold only this window's own changes.
import extra/undo
import ../rules/week { Week }

pub type Direction = back | forward
pub data Step { from: Week, to: Week }

var steps = undo.History<Week>.new(max_steps: 200)

// The steps lead from the week that this window saved last, even if another's has been drawn since.
var own_week: Week? = none

pub live can_undo = @steps.can_undo()
pub live can_redo = @steps.can_redo()

pub fn forget() { @steps.clear() }

// If the save replaced another window's week, the earlier steps would erase that window's work.
pub fn note_save(replaced: Week, week: Week) {
  if @own_week != replaced { forget() }
  @own_week = week
}

// Has Undo lead back to the week that the last save replaced.
pub fn add_step(replaced: Week) {
  if @own_week != replaced { @steps.record(replaced) }
}

// It's none if there's no step to take.
pub fn take_step(direction: Direction) -> Step? {
  from = copy (try @own_week)
  var to = copy from
  has_moved = if direction == :back { @steps.undo(edit to) } else { @steps.redo(edit to) }
  if has_moved { Step { from, to } } else { none }
}
