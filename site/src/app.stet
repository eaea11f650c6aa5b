import widgets/shortcuts
import widgets/toasts
import widgets/tooltips
import ./creamery { Direction }
import ./views/carrying
import ./views/dialogs { Dialogs }
import ./views/ledger { Ledger }
import ./views/left_out { LeftOutNotes }
import ./views/masthead { Masthead }
import ./views/pin_effects { PinEffects }
import ./views/ribbons { Legend, Ribbons }
import ./words/story { headline, standfirst }

view Page() {
  var listener = shortcuts.Listener()
  live commands = [
    shortcuts.Command { id: Direction.back, label: "Undo", keys: "mod+z" },
    shortcuts.Command { id: Direction.forward, label: "Redo", keys: "mod+shift+z" },
  ]

  <div
    class="paper"
    on.keydown.escape={carrying.call_off()}
    on.keydown={
      if @listener.press(event, @commands) is some(way) { creamery.step_through_history(way) }
    }
  >
    <Masthead/>
    <main>
      if creamery.is_save_unreadable {
        <p class="alert warning" role="alert">
          "The saved week couldn’t be read, so this is the sample."
        </p>
      }
      <hgroup class="story">
        <h1>{headline(creamery.current)}</h1>
        <p class="standfirst">{standfirst(creamery.current)}</p>
      </hgroup>
      <Legend/>
      <Ribbons week={creamery.current.week} schedule={creamery.current.schedule}/>
      if not creamery.current.week.pinned().is_empty() { <PinEffects plan={creamery.current}/> }
      <div class="findings">
        <Ledger week={creamery.current.week} schedule={creamery.current.schedule}/>
        <LeftOutNotes plan={creamery.current}/>
      </div>
    </main>
    <Dialogs/>
    <toasts.ToastList/>
    <tooltips.Tooltips/>
  </div>
}
