// The part of a maker's form that says when they can come on one day.
import time { TimeOfDay }
import ../rules/merging { merged }
import ../rules/week { Hours, Limit, Stretch, Week, Weekday }
import ./time_fields { Mistake, from_field, to_field }

pub table Choice | label: Str {
  any_time       | "Any time"
  away           | "Can’t come"
  stretch        | "One stretch"
}

pub data LimitDraft { key day: Weekday, choice: Choice, from: TimeOfDay?, until: TimeOfDay? }

// A stretch that hasn't been entered yet starts as the freezer's hours.
pub fn LimitDraft.new(limits: [Limit], day: Weekday, week: Week) -> LimitDraft {
  limit = limits.first_where(it => it.day == day)
  open = week.hours_on(day) else Hours { day, opens: 8 * 60, closes: 14 * 60 }
  shown = limit?.stretch else Stretch { from: open.opens, until: open.closes }
  LimitDraft {
    day,
    choice: if limit is none {
      :any_time
    } else if limit?.stretch is none {
      :away
    } else {
      :stretch
    },
    from: to_field(shown.from),
    until: to_field(shown.until),
  }
}

// Two tabs can each change one end of a stretch. Otherwise a day counts as one field.
pub fn LimitDraft.follow(edit self, was: LimitDraft, now: LimitDraft) {
  if [was.choice, @choice, now.choice].all(choice => choice == :stretch) {
    @from = merged(was.from, @from, now.from)
    @until = merged(was.until, @until, now.until)
  } else if @choice == was.choice and (@choice != :stretch or self == was) {
    self = now
  }
}

pub fn LimitDraft.limit(self) -> Limit? fails Mistake {
  if @choice == :any_time { return none }
  if @choice == :away { return Limit { day: @day, stretch: none } }
  (some(from), some(until)) = (from_field(@from), from_field(@until))
    else fail Mistake { message: "{@day.label} needs both of its times." }
  stretch = Stretch.checked(from, until)
    else fail Mistake { message: "{@day.label}’s stretch has to end after it starts." }
  Limit { day: @day, stretch }
}

pub view LimitFields(edit draft: LimitDraft) {
  name = @draft.day.label

  <div class="limit">
    <label for="limit-{@draft.day.name}">{name}</label>
    <select id="limit-{@draft.day.name}" value={edit @draft.choice}>
      for choice in Choice.all { <option value={choice.name}>{choice.label}</option> }
    </select>
    if @draft.choice == :stretch {
      <div class="pair">
        <label>"From" <input type="time" aria-label="{name} from" value={edit @draft.from}/></label>
        <label>
          "Until" <input type="time" aria-label="{name} until" value={edit @draft.until}/>
        </label>
      </div>
    }
  </div>
}
