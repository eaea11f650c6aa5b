// The part of a maker's form that says when they can come on one day.
import ../rules/drafts { Choice, LimitDraft }

pub view LimitFields(edit draft: LimitDraft) {
  name = @draft.day.label

  <div class="limit">
    <label for="limit-{@draft.day.name}">{name}</label>
    <select id="limit-{@draft.day.name}" value={edit @draft.choice}>
      for choice in Choice.all { <option value={choice.name}>{choice.label}</option> }
    </select>
    if @draft.choice == :stretch {
      <div class="pair">
        <label>"From" <input type="time" aria-label="{name} from" value={edit @draft.from}/></label>
        <label>
          "Until" <input type="time" aria-label="{name} until" value={edit @draft.until}/>
        </label>
      </div>
    }
  </div>
}
