// Dragging a batch onto a day pins it there.
import page
import extra/sortable/dragging
import ../rules/week { Batch, Weekday }
import ../state/commands
import ./swatch { Swatch }

pub var held: Batch? = none
pub var target: Weekday? = none

live drag = dragging.drag<Batch>(
  on.lift: (@held, @target) = (value, day_under_pointer()),
  on.follow: @target = day_under_pointer(),
  on.drop: put_down(),
  on.cancel: let_go(),
)

// A scroll or a new plan can move the days under a pointer that's still.
task follow_the_days {
  run while @held is not none

  loop {
    _ = await Window.next_frame()
    @target = day_under_pointer()
  }
}

pub fn press(batch: Batch, handle: EventHandle) { @drag.begin(batch, handle) }

pub fn call_off() {
  @drag.stop()
  let_go()
}

fn day_under_pointer() -> Weekday? {
  (x, y) = (@drag.pointer.x, @drag.pointer.y)
  for day in Weekday.all {
    box = page.rect("[data-day={day.name}]") else continue
    if box.x <= x <= box.x + box.width and box.y <= y <= box.y + box.height { return day }
  }

  none
}

// It goes by the label, even if the days have moved since that was drawn.
fn put_down() {
  if @held is some(batch) and @target is some(day) { pin(batch.id, day) } else { let_go() }
}

// The batch is held until it's pinned, so that it doesn't seem to go back.
action pin(batch_id: Int, day: Weekday) {
  queue if running

  await commands.set_pin(batch_id, day)
  let_go()
}

fn let_go() { (@held, @target) = (none, none) }

// This covers the page during a drag, so that letting go doesn't also click the batch.
pub view Carried() {
  batch = @held else return

  <div class="cover">
    <p class="carried" style.left="{@drag.pointer.x}px" style.top="{@drag.pointer.y}px">
      <Swatch color={batch.flavor.color}/>
      if @target is some(day) {
        "Pin {batch.flavor.name} to {day.label}"
      } else {
        "Let go to cancel"
      }
    </p>
  </div>
}
