// The form that adds a maker, or changes one.
import unicode
import widgets/dialog
import ../rules/merging { merged }
import ../rules/week { Limit, Maker, Week, Weekday, repeats_a_name }
import ../state/commands
import ./dialogs
import ./limit_fields { LimitDraft, LimitFields }
import ./submitting { submission }
import ./time_fields { Mistake }

fn drafts_of(maker: Maker?, week: Week) -> List<LimitDraft> {
  Weekday.all.map(day => LimitDraft(maker?.limits else [], day, week))
}

// A day that's closed isn't in the form, and keeps the limit that it had.
fn limits_from(drafts: [LimitDraft], maker: Maker?, week: Week) -> List<Limit> fails Mistake {
  saved = drafts_of(maker, week)
  var limits = List<Limit>()
  for at, draft in drafts {
    entry = if week.hours_on(draft.day) is none { saved[at] } else { draft }
    if entry.limit() is some(limit) { limits.push(limit) }
  }

  limits
}

pub view MakerForm(week: Week, existing: Maker?) {
  var name = existing?.name else ""
  var days = drafts_of(existing, week)
  var moves_to_front = false
  live form = submission(on.problem: Window.scroll_into_view("maker-problem"))
  var last_seen = (existing, week)
  live typed: Text = unicode.trim(@name)
  live is_taken = week.makers.any(it => it.id != existing?.id and repeats_a_name([it.name, @typed]))

  task follow_other_tabs {
    restart on existing, week

    (old_maker, old_week) = replace(edit @last_seen, (existing, week))
    (before, after) = (drafts_of(old_maker, old_week), drafts_of(existing, week))
    for at, edit draft in @days { draft.follow(before[at], after[at]) }
    (some(was), some(now)) = (old_maker, existing) else return
    @name = merged(was.name, @name, now.name)
  }

  fn save() {
    await @form.submit(it => {
      limits = limits_from(@days, existing, week)
      id = existing?.id else it.add_maker(@typed)
      it.change_maker(id, maker => (maker.name, maker.limits) = (@typed, limits))
      if @moves_to_front { it.makers.sort_by(maker => maker.id != id) }
    })
  }

  fn remove(id: Int) {
    if await commands.change(it => it.remove_maker(id)) { dialogs.close_and_focus("add-maker") }
  }

  <dialog.AlertDialog aria-label="Maker" on.close={dialogs.close()}>
    <form on.submit={await save()}>
      <h2>{existing?.name else "A new maker"}</h2>
      <label>"Name" <input autofocus value={edit @name}/></label>
      if @is_taken {
        <p class="alert warning" role="alert">"Another maker has that name."</p>
      }
      if not week.open_days.is_empty() {
        <fieldset>
          <legend>"When they can come"</legend>
          for at, draft in @days key draft.day {
            if week.hours_on(draft.day) is not none { <LimitFields draft={edit @days[at]}/> }
          }
        </fieldset>
      }
      if week.makers.first()?.id != existing?.id {
        <label>
          <input type="checkbox" checked={edit @moves_to_front}/>
          "List first, so that ties go their way"
        </label>
      }
      if @form.problem is some(problem) {
        <p id="maker-problem" class="alert warning" role="alert">{problem}</p>
      }
      <footer>
        if existing is some(maker) {
          <button type="button" class="ghost danger" on.click={await remove(maker.id)}>
            "Remove, with their batches"
          </button>
        }
        <button type="button" class="end" on.click={dialogs.close()}>"Cancel"</button>
        <button class="primary" disabled={@typed.is_empty() or @is_taken}>"Save"</button>
      </footer>
    </form>
  </dialog.AlertDialog>
}
