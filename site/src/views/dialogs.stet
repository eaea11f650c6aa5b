// Which dialog is open, if any.
import ../rules/fresh_start { FreshStart }
import ../rules/merging { is_someone_else }
import ../rules/week { Maker, Week }
import ../state/creamery
import ../state/messages
import ./batch_form { BatchForm }
import ./following
import ./hours_form { HoursForm }
import ./maker_form { MakerForm }
import ./pin_dialog { PinDialog }
import ./run_sheet { RunSheet }
import ./starting_over { StartOverDialog }

pub type Dialog =
  | pin(batch_id: Int)
  | new_batch(maker_id: Int)
  | batch(batch_id: Int)
  | new_maker
  | maker(maker_id: Int)
  | hours
  | run_sheet
  | start_over(FreshStart)

var open: Dialog? = none
live follower = following.changes_to(creamery.current.week, on.change: close_if_removed(value))

pub fn show(dialog: Dialog) { @open = dialog }
pub fn close() { @open = none }

// The focus goes back to the button that opened a dialog, so use this if that may have gone.
pub fn close_and_focus(id: Str) {
  close()
  Window.focus(id)
}

// A batch's pin dialog opens from its ribbon, or else from its note, so just one button has this.
pub fn pin_button_id(batch_id: Int) -> HtmlName { "pin-{batch_id}" }

fn maker_of(batch_id: Int, week: Week) -> Maker? {
  week.request(batch_id).map(request => week.makers[request.maker])
}

fn has_gone(was: Maker?, now: Maker?) -> Bool {
  maker = now else return true
  was is some(before) and is_someone_else(before, maker)
}

fn Dialog.has_lost_its_subject(self, was: Week, week: Week) -> Bool {
  match self {
    :pin(id) | :batch(id) => has_gone(maker_of(id, was), maker_of(id, week))
    :new_batch(id) | :maker(id) => has_gone(was.maker(id), week.maker(id))
    :start_over(start) => start.loss(week) is none
    :new_maker | :hours | :run_sheet => false
  }
}

// Another window can remove what a dialog is about, and give its id to something else.
fn close_if_removed(was: Week) {
  dialog = copy (@open else return)
  if not dialog.has_lost_its_subject(was, creamery.current.week) { return }
  close()
  if dialog is not :start_over(_) { messages.report_removal() }
}

pub view Dialogs() {
  week = creamery.current.week

  match @open {
    none => {}
    some(:pin(batch_id)) => if week.request(batch_id) is some(request) {
      <PinDialog key={batch_id} plan={creamery.current} request={request}/>
    }
    some(:new_batch(maker_id)) => if week.maker(maker_id) is some(maker) {
      <BatchForm key={maker_id} maker={maker} existing={none}/>
    }
    some(:batch(batch_id)) => if week.request(batch_id) is some(request) {
      <BatchForm key={batch_id} maker={week.makers[request.maker]} existing={request.batch}/>
    }
    some(:new_maker) => <MakerForm key="new" week={week} existing={none}/>
    some(:maker(maker_id)) => if week.maker(maker_id) is some(maker) {
      <MakerForm key={maker_id} week={week} existing={maker}/>
    }
    some(:hours) => <HoursForm key="hours" week={week}/>
    some(:run_sheet) => <RunSheet plan={creamery.current}/>
    some(:start_over(start)) => if start.loss(week) is some(loss) {
      <StartOverDialog start={start} loss={loss}/>
    }
  }
}
