// The days, drawn as ribbons of flavor along one clock.
import icons { Icon }
import ../rules/schedule { Schedule }
import ../rules/timetable { Slot, Timetable }
import ../rules/week { Week }
import ../words/phrases { clock, clock_range }
import ../words/steps { allergen_list, cleaning_name, payers, residue, wait_name }
import ./carrying { Carried }
import ./dialogs
import ./labels { Layout, narrowest_fit }
import ./swatch { Swatch }

const most_ticks = 12

// Each piece gives its start and length in minutes, and the style sheet scales them.
pub view Ribbons(week: Week, schedule: Schedule) {
  first_hour = week.open_days.map(hours => hours.opens / 60).min() else return
  last_hour = week.open_days.map(hours => hours.closes.ceil_div(60)).max() else return
  hours_a_tick = (last_hour - first_hour).ceil_div(most_ticks)
  span = (last_hour - first_hour) * 60

  <div class="ribbons" style.--dawn={first_hour * 60} style.--span={span}>
    <div class="axis" aria-hidden="true">
      for hour in first_hour..=last_hour {
        if (hour - first_hour) % hours_a_tick == 0 {
          <span style.--start={hour * 60}>{clock(hour * 60)}</span>
        }
      }
    </div>
    for day in schedule.days key day.hours.day {
      <section
        class="day"
        class.aimed-at={carrying.target == day.hours.day}
        data-day={day.hours.day.name}
        aria-label={day.hours.day.label}
      >
        <header>
          <h2>{day.hours.day.label}</h2>
          <p>"{day.busy_minutes()} of {day.hours.minutes()} min"</p>
        </header>
        <Ribbon week={week} day={day} span={span}/>
        <Captions week={week} day={day} span={span}/>
      </section>
    }
    <Carried/>
  </div>
}

// The style sheet hides a piece's number and caption wherever its label fits.
fn class_for(layout: Layout?) -> HtmlName {
  if layout is some(narrowest) { "fits-{narrowest.name}" } else { "never-fits" }
}

fn fit_class(slot: Slot, week: Week, span: Int) -> HtmlName {
  share = F64(slot.request.batch.minutes) / F64(span)
  class_for(narrowest_fit([slot.flavor().name, week.makers[slot.request.maker].name], 4, share))
}

// A wait is drawn lower than a batch, so it has room for a line less.
fn wait_fit_class(slot: Slot, week: Week, span: Int) -> HtmlName {
  class_for(narrowest_fit([wait_name(slot, week)], 3, F64(slot.wait) / F64(span)))
}

view Captions(week: Week, day: Timetable, span: Int) {
  <ul class="captions">
    for at, slot in day.slots key slot.request.batch.id {
      if slot.wait > 0 {
        <li class={wait_fit_class(slot, week, span)}>
          "{wait_name(slot, week)}, {clock(slot.wait_start())}"
        </li>
      }
      <li class={fit_class(slot, week, span)}>
        <b>"{at + 1} "</b>
        <Swatch color={slot.flavor().color}/>
        <b>" {slot.flavor().name}"</b>
        " by {week.makers[slot.request.maker].name}, {clock(slot.start)}"
      </li>
    }
  </ul>
}

view Ribbon(week: Week, day: Timetable, span: Int) {
  <div class="ribbon" on.touchmove={if carrying.held is not none { event.prevent_default() }}>
    for at, slot in day.slots key slot.request.batch.id {
      maker = week.makers[slot.request.maker]

      // In an early round, a batch that was later pinned in place may still be on another day.
      is_pinned = maker.batches[slot.request.rank].pin == day.hours.day
      if slot.wait > 0 { <Wait slot={slot} week={week} span={span}/> }
      <Scoop slot={slot} maker={maker.name} is_pinned={is_pinned}>
        <span class="numeral {fit_class(slot, week, span)}">"{at + 1}"</span>
      </Scoop>
      if slot.cleaning != :nothing { <Gap week={week} day={day} at={at}/> }
    }
    spare = day.hours.closes - day.end()
    if spare > 0 {
      <div
        class="piece spare"
        style.--start={day.hours.closes - spare}
        style.--length={spare}
        data-tip="{spare} min free"
      >
        <span>"{spare} min free"</span>
      </div>
    }
  </div>
}

view Scoop(slot: Slot, maker: Str, is_pinned: Bool, children: view()) {
  (batch, flavor) = (slot.request.batch, slot.flavor())
  pinned = if is_pinned { ", pinned" } else { "" }
  summary = "{flavor.name} by {maker}, {clock_range(slot.start, slot.cleaning_start())}{pinned}"

  <button
    id={dialogs.pin_button_id(batch.id)}
    class="plain piece scoop"
    class.lifted={carrying.held?.id == batch.id}
    class.on-dark={flavor.color.is_dark}
    style.--start={slot.start}
    style.--length={batch.minutes}
    style.--flavor={flavor.color.fill}
    aria-label={summary}
    data-tip="{summary}. Contains {allergen_list(flavor)}."
    on.pointerdown={carrying.press(batch, event.handle)}
    on.click={dialogs.show(:pin(batch.id))}
  >
    <strong>{flavor.name}</strong>
    <small>{maker}</small>
    children()
    if is_pinned { <i class="tack"><Icon name={icons.pin}/></i> }
  </button>
}

view Wait(slot: Slot, week: Week, span: Int) {
  summary =
    "{wait_name(slot, week)}, {clock_range(slot.wait_start(), slot.start)}. Charged to nobody."

  <div
    class="piece spare wait"
    style.--start={slot.wait_start()}
    style.--length={slot.wait}
    role="img"
    tabindex="0"
    aria-label={summary}
    data-tip={summary}
  >
    <span>{wait_name(slot, week)}</span>
    <div class="stand-in {wait_fit_class(slot, week, span)}">"wait"</div>
  </div>
}

view Gap(week: Week, day: Timetable, at: Size) {
  slot = day.slots.get(at) else return
  summary = "{cleaning_name(day, at)}. Charged to {payers(slot, week)}."

  <div
    class="piece gap"
    class.wash={slot.cleaning == :wash}
    style.--start={slot.cleaning_start()}
    style.--length={slot.cleaning_minutes}
    role="img"
    tabindex="0"
    aria-label={summary}
    data-tip={summary}
  >
    <span>
      match residue(day, at) {
        none => "closing wash"
        some(removed) => { "{slot.cleaning.name} out " <b>{removed}</b> }
      }
    </span>
  </div>
}

pub view Legend() {
  <ul class="legend" aria-label="Key">
    <li class="freezing">"Freezing"</li>
    <li class="washing">"Full wash"</li>
    <li class="rinsing">"Color rinse"</li>
    <li class="idle">"Free"</li>
  </ul>
}
