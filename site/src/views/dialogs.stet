// Which dialog is open, if any.
import ../creamery
import ./pin_dialog { PinDialog }

pub type Dialog = pin(batch_id: Int)

var open: Dialog? = none

pub fn show(dialog: Dialog) { @open = dialog }
pub fn close() { @open = none }

// If another tab removes what a dialog is about, the dialog goes too.
pub view Dialogs() {
  week = creamery.current.week

  match @open {
    none => {}
    some(:pin(batch_id)) => if week.request(batch_id) is some(request) {
      <PinDialog plan={creamery.current} request={request}/>
    }
  }
}
