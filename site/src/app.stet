import browser
import page
import widgets/shortcuts
import widgets/toasts
import widgets/tooltips
import ./rules/sample { sample_week }
import ./state/commands
import ./state/creamery
import ./state/history { Direction }
import ./state/stored_week
import ./views/carrying
import ./views/dialogs { Dialogs }
import ./views/graphic { Graphic }
import ./views/masthead { Masthead }
import ./views/method { Method }
import ./views/requests { Requests }

// Chromium would glide there, and a click on the way would miss its button.
fn jump_to_either_end(event: KeyEvent) {
  if event.key is not "Home" | "End" or event.shift or event.alt { return }
  is_taken = page.exists("input:focus") or browser.event_of(event.handle)?.default_prevented == true
  if is_taken { return }
  event.prevent_default()
  height = page.rect("html")?.height else return
  Window.scroll("html", 0, if event.key == "Home" { 0 } else { height.ceil().to_int() else return })
}

view Page() {
  var listener = shortcuts.Listener()
  live keys = [
    shortcuts.Command { id: Direction.back, label: "Undo", keys: "mod+z" },
    shortcuts.Command { id: Direction.forward, label: "Redo", keys: "mod+shift+z" },
  ]

  <div
    class="paper"
    on.keydown.escape={carrying.call_off()}
    on.keydown={
      jump_to_either_end(event)
      if @listener.press(event, @keys) is some(way) { commands.step_through_history(way) }
    }
  >
    <Masthead/>
    <main>
      if stored_week.is_unreadable {
        <p class="alert warning" role="alert">
          "The saved week couldn’t be read, so this is "
          if creamery.current.week == sample_week() {
            "the sample."
          } else {
            "the last one that could."
          }
        </p>
      }
      <Graphic plan={creamery.current} unpinned={creamery.unpinned}/>
      <Requests plan={creamery.current}/>
      <Method times={creamery.current.week.times}/>
    </main>
    <Dialogs/>
    <toasts.ToastList/>
    <tooltips.Tooltips/>
  </div>
}
