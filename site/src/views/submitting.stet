// What each form does when Save is pressed.
import ../rules/drafts { Mistake }
import ../rules/merging_weeks { Conflict }
import ../rules/refusals { PinRefusal }
import ../rules/week { Week }
import ../state/commands
import ../state/messages
import ../words/pins { why_refused }
import ./dialogs

// A form closes once its change is kept. A mistake or a refusal is its `problem` to show, while a
// conflict with another window is a message, as it is elsewhere.
pub helper submission(on.problem) {
  pub var problem: Text? = none

  pub fn submit(make_change: fn(edit Week) fails Mistake) {
    await commands.try_change(make_change) catch failure {
      return match failure {
        Mistake(mistake) => show(mistake.message)
        PinRefusal(refusal) => show(why_refused(refusal))
        Conflict(_) => messages.report_conflict()
      }
    }

    dialogs.close()
  }

  fn show(text: Str) {
    @problem = text
    on.problem()
  }
}
