// The form for the freezer's open days, and how long its cleaning takes.
import time { TimeOfDay }
import widgets/dialog
import ../rules/merging { merged }
import ../rules/week { CleaningTimes, Hours, Minutes, Week, Weekday }
import ./dialogs
import ./submitting { submission }
import ./time_fields { Mistake, from_field, to_field }

data DayDraft { key day: Weekday, is_open: Bool, opens: TimeOfDay?, closes: TimeOfDay? }

fn draft_of(week: Week, day: Weekday) -> DayDraft {
  saved = week.hours_on(day)
  shown = saved else Hours { day, opens: 8 * 60, closes: 14 * 60 }
  DayDraft {
    day,
    is_open: saved is not none,
    opens: to_field(shown.opens),
    closes: to_field(shown.closes),
  }
}

fn DayDraft.follow(edit self, was: DayDraft, now: DayDraft) {
  @is_open = merged(was.is_open, @is_open, now.is_open)
  @opens = merged(was.opens, @opens, now.opens)
  @closes = merged(was.closes, @closes, now.closes)
}

fn DayDraft.hours(self) -> Hours {
  (some(opens), some(closes)) = (from_field(@opens), from_field(@closes))
    else fail Mistake { message: "{@day.label} needs both of its times." }
  Hours.checked(@day, opens, closes)
    else fail Mistake { message: "{@day.label} has to open before it closes." }
}

pub view HoursForm(week: Week) {
  var days = Weekday.all.map(day => draft_of(week, day))
  var wash: Minutes? = week.times.wash
  var rinse: Minutes? = week.times.rinse
  live form = submission()
  var last_seen = week

  task follow_other_tabs {
    restart on week

    was = replace(edit @last_seen, week)
    @wash = merged(some(was.times.wash), @wash, some(week.times.wash))
    @rinse = merged(some(was.times.rinse), @rinse, some(week.times.rinse))
    for edit draft in @days {
      draft.follow(draft_of(was, draft.day), draft_of(week, draft.day))
    }
  }

  fn save() {
    (some(rinse_minutes), some(wash_minutes)) = (@rinse, @wash) else return
    await @form.submit(it => {
      it.times = CleaningTimes.checked(rinse_minutes, wash_minutes)
        else fail Mistake { message: "A rinse can’t take longer than a full wash." }
      it.open_days = @days.filter(draft => draft.is_open).map(draft => draft.hours())
    })
  }

  <dialog.AlertDialog aria-label="The freezer’s hours" on.close={dialogs.close()}>
    <form on.submit={await save()}>
      <h2>"The freezer’s hours"</h2>
      <div class="days">
        for at, draft in @days key draft.day { <DayFields draft={edit @days[at]}/> }
      </div>
      <div class="pair">
        <label>
          "Minutes for a full wash" <input required inputmode="numeric" value={edit @wash}/>
        </label>
        <label>
          "Minutes for a color rinse" <input required inputmode="numeric" value={edit @rinse}/>
        </label>
      </div>
      if @form.problem is some(problem) { <p class="alert warning" role="alert">{problem}</p> }
      <footer>
        <button type="button" class="end" on.click={dialogs.close()}>"Cancel"</button>
        <button class="primary">"Save"</button>
      </footer>
    </form>
  </dialog.AlertDialog>
}

view DayFields(edit draft: DayDraft) {
  (name, is_closed) = (@draft.day.label, not @draft.is_open)

  <label>
    <input type="checkbox" aria-label="Open on {name}" checked={edit @draft.is_open}/>
    {@draft.day.short}
  </label>
  <input type="time" aria-label="{name} opens" disabled={is_closed} value={edit @draft.opens}/>
  <input type="time" aria-label="{name} closes" disabled={is_closed} value={edit @draft.closes}/>
}
