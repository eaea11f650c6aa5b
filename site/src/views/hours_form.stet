// The form for the freezer's open days, and how long its cleaning takes.
import widgets/dialog
import ../rules/drafts { DayDraft, HoursDraft, Mistake }
import ../rules/week { CleaningTimes, Week }
import ./dialogs
import ./following
import ./submitting { submission }

pub view HoursForm(week: Week) {
  var draft = HoursDraft(week)
  live follower =
    following.changes_to(week, on.change: @draft.follow(HoursDraft(value), HoursDraft(week)))
  live form = submission()

  fn save() {
    (some(rinse), some(wash)) = (@draft.rinse, @draft.wash) else return
    await @form.submit(it => {
      it.times = CleaningTimes.checked(rinse, wash)
        else fail Mistake { message: "A rinse can’t take longer than a full wash." }
      it.open_days = @draft.open_days()
    })
  }

  <dialog.AlertDialog aria-label="The freezer’s hours" on.close={dialogs.close()}>
    <form on.submit={await save()}>
      <h2>"The freezer’s hours"</h2>
      <div class="days">
        for at, entry in @draft.days key entry.day { <DayFields draft={edit @draft.days[at]}/> }
      </div>
      <div class="pair">
        <label>
          "Minutes for a full wash" <input required inputmode="numeric" value={edit @draft.wash}/>
        </label>
        <label>
          "Minutes for a color rinse"
          <input required inputmode="numeric" value={edit @draft.rinse}/>
        </label>
      </div>
      if @form.problem is some(problem) { <p class="alert warning" role="alert">{problem}</p> }
      <footer>
        <button type="button" class="end" on.click={dialogs.close()}>"Cancel"</button>
        <button class="primary">"Save"</button>
      </footer>
    </form>
  </dialog.AlertDialog>
}

view DayFields(edit draft: DayDraft) {
  (name, is_closed) = (@draft.day.label, not @draft.is_open)

  <label>
    <input type="checkbox" aria-label="Open on {name}" checked={edit @draft.is_open}/>
    {@draft.day.short}
  </label>
  <input type="time" aria-label="{name} opens" disabled={is_closed} value={edit @draft.opens}/>
  <input type="time" aria-label="{name} closes" disabled={is_closed} value={edit @draft.closes}/>
}
