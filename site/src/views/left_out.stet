import icons { Icon }
import ../rules/plan { Plan }
import ../words/notes { why_left_out }
import ./dialogs
import ./swatch { Swatch }

pub view LeftOutNotes(plan: Plan) {
  <section class="left-out">
    <h2 class="rubric">"Left out, and why"</h2>
    if plan.left_out.is_empty() { <p class="muted">"Nothing is left out this week."</p> }
    <ul>
      for note in plan.left_out key note.request.batch.id {
        request = note.request
        <li>
          <h3>
            <Swatch color={request.batch.flavor.color}/>
            <strong>{request.batch.flavor.name}</strong>
            <small>"{plan.week.makers[request.maker].name}, choice {request.rank + 1}"</small>
          </h3>
          <button
            id={dialogs.pin_button_id(request.batch.id)}
            class="small screen-only"
            aria-label="Pin {request.batch.flavor.name}"
            on.click={dialogs.show(:pin(request.batch.id))}
          >
            <Icon name={icons.pin}/>"Pin"
          </button>
          <p>{why_left_out(note, plan)}</p>
        </li>
      }
    </ul>
  </section>
}
