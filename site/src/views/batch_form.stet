// The form that adds a batch to a maker's list, or changes one.
import unicode
import widgets/combobox
import widgets/dialog
import ../rules/drafts { BatchDraft }
import ../rules/flavor { Color, Flavor, common_allergens, tidy_allergens }
import ../rules/week { Batch, Maker }
import ../state/commands
import ../state/creamery
import ./dialogs
import ./following
import ./submitting { submission }
import ./swatch { Swatch }

pub view BatchForm(maker: Maker, existing: Batch?) {
  var draft = BatchDraft(existing)
  live follower = following.changes_to(
    existing,
    on.change: @draft.follow(BatchDraft(value), BatchDraft(existing)),
  )
  live form = submission()

  fn save() {
    length = @draft.minutes else return
    entered = Flavor { ..@draft.flavor, name: unicode.trim(@draft.flavor.name) }
    await @form.submit(week => match existing {
      none => _ = week.add_batch(maker.id, entered, length)
      some(batch) => week.change_batch(batch.id, it => (it.flavor, it.minutes) = (entered, length))
    })
  }

  fn remove(batch_id: Int) {
    if await commands.change(week => week.remove_batch(batch_id)) {
      dialogs.close_and_focus("add-batch-{maker.id}")
    }
  }

  <dialog.AlertDialog aria-label="Batch" on.close={dialogs.close()}>
    <form on.submit={await save()}>
      <h2>
        if existing is none { "A new batch for {maker.name}" } else { "A batch for {maker.name}" }
      </h2>
      <div class="pair">
        <label>"Flavor" <input autofocus value={edit @draft.flavor.name}/></label>
        <label>
          "Minutes in the freezer" <input required inputmode="numeric" value={edit @draft.minutes}/>
        </label>
      </div>
      <AllergenField allergens={edit @draft.flavor.allergens}/>
      <ColorField color={edit @draft.flavor.color}/>
      if @form.problem is some(problem) { <p class="alert warning" role="alert">{problem}</p> }
      <footer>
        if existing is some(batch) {
          <button type="button" class="ghost danger" on.click={await remove(batch.id)}>
            "Remove"
          </button>
        }
        <button type="button" class="end" on.click={dialogs.close()}>"Cancel"</button>
        <button class="primary" disabled={unicode.trim(@draft.flavor.name).is_empty()}>
          "Save"
        </button>
      </footer>
    </form>
  </dialog.AlertDialog>
}

fn options(names: [Text]) -> List<combobox.Option> {
  names.map(name => combobox.Option { value: name, label: name })
}

// It also suggests the allergens of other batches, so that each is spelled one way.
view AllergenField(edit allergens: List<Text>) {
  var search = ""
  live in_use = creamery.current.week.requests().flat_map(it => it.batch.flavor.allergens)
  live matches = tidy_allergens(common_allergens + @in_use).filter(name => name.contains(@search))

  // Enter takes the first one that isn't chosen yet, so that can only be what was typed, even if
  // that's nothing.
  live typed = combobox.Option {
    value: @search,
    label: if @search.is_empty() { "Nothing to add" } else { @search },
  }

  live offered: List<combobox.Option> = if @allergens.has(@search) {
    []
  } else {
    [@typed] + options(@matches.filter(name => name != @search))
  }

  <div class="allergens">
    <label for="allergens">"Allergens"</label>
    <combobox.MultiSelect
      id="allergens"
      allows_custom={true}
      chosen={options(@allergens)}
      options={@offered}
      on.search={@search = unicode.lower(unicode.trim(value))}
      on.change={@allergens = tidy_allergens(value.map(option => option.value))}
    />
    <small class="muted">"Pick from the list or type your own. Name each kind of nut."</small>
  </div>
}

view ColorField(edit color: Color) {
  <fieldset>
    <legend>"Color: {@color.name}"</legend>
    <div class="colors">
      for choice in Color.all {
        <label>
          <input
            type="radio"
            name="color"
            aria-label={choice.name}
            checked={@color == choice}
            on.change={@color = choice}
          />
          <Swatch color={choice}/>
        </label>
      }
    </div>
  </fieldset>
}
