import widgets/shortcuts
import widgets/toasts
import widgets/tooltips
import ./creamery { Direction }
import ./rules/sample { sample_week }
import ./views/carrying
import ./views/dialogs { Dialogs }
import ./views/graphic { Graphic }
import ./views/masthead { Masthead }
import ./views/method { Method }
import ./views/requests { Requests }

view Page() {
  var listener = shortcuts.Listener()
  live commands = [
    shortcuts.Command { id: Direction.back, label: "Undo", keys: "mod+z" },
    shortcuts.Command { id: Direction.forward, label: "Redo", keys: "mod+shift+z" },
  ]

  <div
    class="paper"
    on.keydown.escape={carrying.call_off()}
    on.keydown={
      if @listener.press(event, @commands) is some(way) { creamery.step_through_history(way) }
    }
  >
    <Masthead/>
    <main>
      if creamery.is_save_unreadable {
        <p class="alert warning" role="alert">
          "The saved week couldn’t be read, so this is "
          if creamery.current.week == sample_week() {
            "the sample."
          } else {
            "the last one that could."
          }
        </p>
      }
      <Graphic plan={creamery.current}/>
      <Requests plan={creamery.current}/>
      <Method times={creamery.current.week.times}/>
    </main>
    <Dialogs/>
    <toasts.ToastList/>
    <tooltips.Tooltips/>
  </div>
}
