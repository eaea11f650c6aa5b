// Undo doesn't outlast a reload, so the page asks before it throws the manager's work away.
import widgets/dialog
import ../rules/fresh_start { FreshStart, Loss }
import ../state/commands
import ../state/creamery
import ../words/phrases { in_batches, listed }
import ./dialogs

pub action offer(start: FreshStart) {
  queue if running

  if start.loss(creamery.current.week) is none {
    await commands.start_over(start)
  } else {
    dialogs.show(:start_over(start))
  }
}

fn what_would_go(loss: Loss) -> Text {
  var parts = List<Text>()
  if loss.makers > 0 { parts.push(loss.makers.with_noun("maker", "makers")) }
  if loss.batches > 0 { parts.push(in_batches(loss.batches)) }
  "{listed(parts)} would go."
}

// This isn't dialog.confirm, whose words couldn't follow another window's changes.
pub view StartOverDialog(start: FreshStart, loss: Loss) {
  fn agree() {
    await commands.start_over(start)
    dialogs.close()
  }

  <dialog.AlertDialog
    aria-label="{start.command}?"
    aria-describedby="what-would-go"
    on.close={dialogs.close()}
  >
    <form on.submit={await agree()}>
      <h2>"{start.command}?"</h2>
      <p id="what-would-go">{what_would_go(loss)}</p>
      <footer>
        <button type="button" class="end" autofocus on.click={dialogs.close()}>"Cancel"</button>
        <button class="danger">{start.command}</button>
      </footer>
    </form>
  </dialog.AlertDialog>
}
