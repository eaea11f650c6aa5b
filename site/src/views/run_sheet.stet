// The plan as a list of times, to print and hang beside the freezer.
import fields
import extra/data_table
import widgets/dialog
import ../rules/plan { Plan }
import ../rules/timetable { Timetable }
import ../rules/week { Week }
import ../words/phrases { clock_range }
import ../words/steps { allergen_list, cleaning_name, payers, wait_name }
import ./dialogs

data Step { time: Text, job: Text, charged_to: Text, is_cleaning: Bool }
pub Step is fields.Fields

fn steps_of(day: Timetable, week: Week) -> List<Step> {
  var rows = List<Step>()
  for at, slot in day.slots {
    if slot.wait > 0 {
      rows.push(Step {
        time: clock_range(slot.wait_start(), slot.start),
        job: wait_name(slot, week),
        charged_to: "Nobody",
        is_cleaning: false,
      })
    }

    rows.push(Step {
      time: clock_range(slot.start, slot.cleaning_start()),
      job: "{slot.flavor().name} ({allergen_list(slot.flavor())})",
      charged_to: "{week.makers[slot.request.maker].name} {slot.request.batch.minutes} min",
      is_cleaning: false,
    })

    if slot.cleaning == :nothing { continue }
    rows.push(Step {
      time: clock_range(slot.cleaning_start(), slot.end()),
      job: cleaning_name(day, at),
      charged_to: payers(slot, week),
      is_cleaning: true,
    })
  }

  rows
}

pub view RunSheet(plan: Plan) {
  <dialog.Dialog class="run-sheet" aria-label="The week’s run sheet" on.close={dialogs.close()}>
    <div class="row">
      <h2>"Run sheet"</h2>
      <button class="primary end screen-only" on.click={Window.print()}>"Print"</button>
      <button class="screen-only" on.click={dialogs.close()}>"Close"</button>
    </div>
    for day in plan.schedule.days key day.hours.day {
      if not day.slots.is_empty() { <DaySheet day={day} week={plan.week}/> }
    }
  </dialog.Dialog>
}

// The columns can't be sorted, since any order but this one would be unsafe to work from.
view DaySheet(day: Timetable, week: Week) {
  live columns = [
    data_table.column("time", "Time", sortable: false, width: 110),
    data_table.column("job", "Job", sortable: false),
    data_table.column("charged_to", "Charged to", sortable: false),
  ]
  live rows = steps_of(day, week)
  live table = data_table.table(@rows, step => step.time, @columns, is_paged: false)

  <h3>{day.hours.day.label}</h3>
  <data_table.Table table={@table} label="Run sheet for {day.hours.day.label}">
    view cell(step, field) {
      <span class.cleaning={step.is_cleaning}>"{@table.cell_text(step, field)}"</span>
    }
  </data_table.Table>
}
