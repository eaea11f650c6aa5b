// Words for when a maker can come.
import ../rules/week { Limit, Week }
import ../rules/availability { Availability }
import ./phrases { clock_range }

// It's as it was entered, with a word if that makes no difference this week, or keeps them away.
pub fn limit_in_words(limit: Limit, week: Week) -> Text {
  when = limit.stretch.map(it => clock_range(it.from, it.until)) else "can’t come"
  hours = week.hours_on(limit.day) else return "{limit.day.short} {when} (freezer closed)"
  is_outside = limit.stretch is not none and Availability([limit], hours).is_empty()
  "{limit.day.short} {when}{if is_outside { " (outside the freezer’s hours)" } else { "" }}"
}
