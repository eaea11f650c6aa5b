// The form that adds a maker, or changes one.
import unicode
import widgets/dialog
import ../rules/drafts { MakerDraft }
import ../rules/week { Maker, Week, repeats_a_name }
import ../state/commands
import ./dialogs
import ./following
import ./limit_fields { LimitFields }
import ./submitting { submission }

pub view MakerForm(week: Week, existing: Maker?) {
  var draft = MakerDraft(existing, week)
  var moves_to_front = false
  live follower = following.changes_to(
    (existing, week),
    on.change: @draft.follow(MakerDraft(value.0, value.1), MakerDraft(existing, week)),
  )
  live form = submission(on.problem: Window.scroll_into_view("maker-problem"))
  live typed: Text = unicode.trim(@draft.name)
  live is_taken = week.makers.any(it => it.id != existing?.id and repeats_a_name([it.name, @typed]))

  fn save() {
    await @form.submit(it => {
      limits = @draft.limits(existing, week)
      id = existing?.id else it.add_maker(@typed)
      it.change_maker(id, maker => (maker.name, maker.limits) = (@typed, limits))
      if @moves_to_front { it.makers.sort_by(maker => maker.id != id) }
    })
  }

  fn remove(id: Int) {
    if await commands.change(it => it.remove_maker(id)) { dialogs.close_and_focus("add-maker") }
  }

  <dialog.AlertDialog aria-label="Maker" on.close={dialogs.close()}>
    <form on.submit={await save()}>
      <h2>{existing?.name else "A new maker"}</h2>
      <label>"Name" <input autofocus value={edit @draft.name}/></label>
      if @is_taken {
        <p class="alert warning" role="alert">"Another maker has that name."</p>
      }
      if not week.open_days.is_empty() {
        <fieldset>
          <legend>"When they can come"</legend>
          for at, entry in @draft.days key entry.day {
            if week.hours_on(entry.day) is not none { <LimitFields draft={edit @draft.days[at]}/> }
          }
        </fieldset>
      }
      if week.makers.first()?.id != existing?.id {
        <label>
          <input type="checkbox" checked={edit @moves_to_front}/>
          "List first, so that ties go their way"
        </label>
      }
      if @form.problem is some(problem) {
        <p id="maker-problem" class="alert warning" role="alert">{problem}</p>
      }
      <footer>
        if existing is some(maker) {
          <button type="button" class="ghost danger" on.click={await remove(maker.id)}>
            "Remove, with their batches"
          </button>
        }
        <button type="button" class="end" on.click={dialogs.close()}>"Cancel"</button>
        <button class="primary" disabled={@typed.is_empty() or @is_taken}>"Save"</button>
      </footer>
    </form>
  </dialog.AlertDialog>
}
