// The form that adds a maker, or changes one.
import unicode
import widgets/dialog
import ../creamery
import ../rules/merging { merged }
import ../rules/week { Maker }
import ./dialogs

pub view MakerForm(makers: List<Maker>, existing: Maker?) {
  var name = existing?.name else ""
  var moves_to_front = false
  var last_seen = existing
  live typed: Text = unicode.trim(@name)
  live is_taken = makers.any(other => {
    other.id != existing?.id and unicode.name_key(other.name) == unicode.name_key(@typed)
  })

  task follow_other_tabs {
    restart on existing

    (some(was), some(now)) = (replace(edit @last_seen, existing), existing) else return
    @name = merged(was.name, @name, now.name)
  }

  fn save() {
    creamery.change(week => {
      id = existing?.id else week.add_maker(@typed)
      week.change_maker(id, maker => maker.name = @typed)
      if @moves_to_front { week.makers.sort_by(maker => maker.id != id) }
    })

    dialogs.close()
  }

  fn remove(id: Int) {
    if creamery.change(week => week.remove_maker(id)) { dialogs.close_and_focus("add-maker") }
  }

  <dialog.AlertDialog aria-label="Maker" on.close={dialogs.close()}>
    <form on.submit={save()}>
      <h2>{existing?.name else "A new maker"}</h2>
      <label>"Name" <input autofocus value={edit @name}/></label>
      if @is_taken {
        <p class="alert warning" role="alert">"Another maker has that name."</p>
      }
      if makers.first()?.id != existing?.id {
        <label>
          <input type="checkbox" checked={edit @moves_to_front}/>
          "List first, so that ties go their way"
        </label>
      }
      <footer>
        if existing is some(maker) {
          <button type="button" class="ghost danger" on.click={remove(maker.id)}>
            "Remove, with their batches"
          </button>
        }
        <button type="button" class="end" on.click={dialogs.close()}>"Cancel"</button>
        <button class="primary" disabled={@typed.is_empty() or @is_taken}>"Save"</button>
      </footer>
    </form>
  </dialog.AlertDialog>
}
