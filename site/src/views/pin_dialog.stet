// Shows what pinning a batch to each day would do, before the manager commits to it.
import icons { Icon }
import widgets/dialog
import ../rules/plan { Plan }
import ../rules/week { Batch, Request, Weekday }
import ../state/breathing { take_a_breath }
import ../state/commands
import ../words/phrases { clock_range, in_minutes }
import ../words/pins { outcome, why_refused }
import ../words/steps { allergen_list }
import ./dialogs
import ./following
import ./swatch { Swatch }

// On the day that the batch is pinned to already, the choice is to unpin it.
data Preview { key day: Weekday, pin: Weekday?, is_possible: Bool, text: Text }

fn preview_pin(plan: Plan, batch: Batch, day: Weekday) -> Preview {
  pin: Weekday? = if batch.pin == day { none } else { day }
  after = plan.accept_pin(batch.id, pin).plan() catch refusal {
    return Preview { day, pin, is_possible: false, text: "It won’t fit. {why_refused(refusal)}" }
  }

  Preview { day, pin, is_possible: true, text: outcome(plan, after) }
}

fn preview_pins(plan: Plan, batch: Batch) -> List<Preview> {
  plan.week.open_days.map(hours => preview_pin(plan, batch, hours.day))
}

fn whereabouts(plan: Plan, batch_id: Int) -> Text {
  (day, slot) = plan.schedule.find(batch_id) else return "It’s left out for now."
  "It runs on {day.label}, {clock_range(slot.start, slot.cleaning_start())}."
}

pub view PinDialog(plan: Plan, request: Request) {
  var previews = preview_pins(plan, request.batch)
  var place = whereabouts(plan, request.batch.id)
  live follower = following.changes_to(plan.week, on.change: preview_again())

  // New words move the buttons, so a click that was made during the previews is let in first.
  action preview_again() {
    restart if running

    latest = (preview_pins(plan, request.batch), whereabouts(plan, request.batch.id))
    await take_a_breath()
    (@previews, @place) = latest
  }

  batch = request.batch

  // End starts a scroll in Chromium that can outlast the dialog, and make the next click miss.
  <dialog.Dialog
    class="pin-dialog"
    aria-label="Pin a batch"
    on.keydown={if event.key == "End" { event.prevent_default() }}
    on.close={dialogs.close()}
  >
    <h2><Swatch color={batch.flavor.color}/>{batch.flavor.name}</h2>
    <p class="about">
      "Choice {request.rank + 1} for {plan.week.makers[request.maker].name} takes "
      "{in_minutes(batch.minutes)}, and contains {allergen_list(batch.flavor)}. "
      {@place}
    </p>
    <ul>
      for preview in @previews { <Choice batch_id={batch.id} preview={preview}/> }
    </ul>
    <footer class="row">
      <button class="end" autofocus on.click={dialogs.close()}>"Close"</button>
    </footer>
  </dialog.Dialog>
}

view Choice(batch_id: Int, preview: Preview) {
  fn choose() {
    await commands.set_pin(batch_id, preview.pin)
    dialogs.close_and_focus(dialogs.pin_button_id(batch_id))
  }

  <li>
    <button
      class.primary={preview.pin is none}
      disabled={not preview.is_possible}
      on.click={await choose()}
    >
      if preview.pin is none {
        <Icon name={icons.pin_off}/>"Unpin from {preview.day.label}"
      } else {
        <Icon name={icons.pin}/>"Pin to {preview.day.label}"
      }
    </button>
    <p class.danger={not preview.is_possible}>{preview.text}</p>
  </li>
}
