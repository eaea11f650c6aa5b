// Shows what pinning a batch to each day would do, before the manager commits to it.
import icons { Icon }
import widgets/dialog
import ../creamery
import ../rules/plan { Plan }
import ../rules/week { Batch, Request, Weekday }
import ../words/phrases { clock_range, in_minutes }
import ../words/pins { outcome, why_refused }
import ../words/steps { allergen_list }
import ./dialogs
import ./swatch { Swatch }

data Preview { is_possible: Bool, text: Text }

fn preview_pin(plan: Plan, batch_id: Int, pin: Weekday?) -> Preview {
  after = plan.with_pin(batch_id, pin) catch refusal {
    return Preview { is_possible: false, text: "It won’t fit. {why_refused(refusal)}" }
  }

  Preview { is_possible: true, text: outcome(plan, after) }
}

fn whereabouts(plan: Plan, batch_id: Int) -> Text {
  (day, slot) = plan.schedule.find(batch_id) else return "It’s left out for now."
  "It runs on {day.label}, {clock_range(slot.start, slot.cleaning_start())}."
}

pub view PinDialog(plan: Plan, request: Request) {
  batch = request.batch

  // End starts a scroll in Chromium that can outlast the dialog, and make the next click miss.
  <dialog.Dialog
    class="pin-dialog"
    aria-label="Pin a batch"
    on.keydown={if event.key == "End" { event.prevent_default() }}
    on.close={dialogs.close()}
  >
    <h2><Swatch color={batch.flavor.color}/>{batch.flavor.name}</h2>
    <p class="about">
      "Choice {request.rank + 1} for {plan.week.makers[request.maker].name} takes "
      "{in_minutes(batch.minutes)}, and contains {allergen_list(batch.flavor)}. "
      {whereabouts(plan, batch.id)}
    </p>
    <ul>
      for hours in plan.week.open_days { <Choice plan={plan} batch={batch} day={hours.day}/> }
    </ul>
    <footer class="row">
      <button class="end" autofocus on.click={dialogs.close()}>"Close"</button>
    </footer>
  </dialog.Dialog>
}

// On the day that the batch is pinned to already, the choice is to unpin it.
view Choice(plan: Plan, batch: Batch, day: Weekday) {
  live pin: Weekday? = if batch.pin == day { none } else { day }
  live preview = preview_pin(plan, batch.id, @pin)

  fn choose() {
    creamery.set_pin(batch.id, @pin)
    dialogs.close_and_focus(dialogs.pin_button_id(batch.id))
  }

  <li>
    <button class.primary={@pin is none} disabled={not @preview.is_possible} on.click={choose()}>
      if @pin is none {
        <Icon name={icons.pin_off}/>"Unpin from {day.label}"
      } else {
        <Icon name={icons.pin}/>"Pin to {day.label}"
      }
    </button>
    <p class.danger={not @preview.is_possible}>{@preview.text}</p>
  </li>
}
