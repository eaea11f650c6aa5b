// Who gains and who loses by all the pins together, compared with a plan that has none.
import icons { Icon }
import ../rules/plan { Plan }
import ../rules/shifts { shifts_between }
import ../state/commands
import ../words/phrases { listed, signed }
import ../words/pins { batch_changes }

pub view PinEffects(plan: Plan, unpinned: Plan) {
  live shifts = shifts_between(unpinned, plan)
  live names = plan.week.pinned().map(request => request.batch.flavor.name)

  <section class="pin-effects">
    <header>
      <h2>"Who gains and who loses"</h2>
      <p>"With {listed(@names)} pinned, compared with no pins"</p>
      <button class="small screen-only" on.click={await commands.change(week => week.unpin_all())}>
        <Icon name={icons.pin_off}/>"Unpin all"
      </button>
    </header>
    if @shifts.is_empty() { <p>"Nobody gains or loses."</p> }
    <ul>
      for shift in @shifts {
        <li class.gain={shift.freezing > 0} class.loss={shift.freezing < 0}>
          <div><strong>{signed(shift.freezing)}</strong>" min freezing"</div>
          <p><b>{plan.week.makers[shift.maker].name}</b>" {batch_changes(shift)}"</p>
          <small>"{signed(shift.cleaning)} min cleaning"</small>
        </li>
      }
    </ul>
  </section>
}
