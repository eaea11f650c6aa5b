// The form that adds a batch to a maker's list, or changes one.
import unicode
import widgets/combobox
import widgets/dialog
import ../rules/flavor { Color, Flavor, common_allergens, tidy_allergens }
import ../rules/merging { merged, merged_flavor }
import ../rules/week { Batch, Maker, Minutes }
import ../state/commands
import ../state/creamery
import ./dialogs
import ./submitting { submission }
import ./swatch { Swatch }

pub view BatchForm(maker: Maker, existing: Batch?) {
  // A new batch starts with milk, since most have it and it's the easiest to forget.
  var draft = existing?.flavor else Flavor { name: "", color: :cream, allergens: ["milk"] }
  var minutes: Minutes? = existing?.minutes else 40
  live form = submission()
  var last_seen = existing

  task follow_other_tabs {
    restart on existing

    (some(was), some(now)) = (replace(edit @last_seen, existing), existing) else return
    @minutes = merged(some(was.minutes), @minutes, some(now.minutes))
    @draft = merged_flavor(was.flavor, @draft, now.flavor)
  }

  fn save() {
    length = @minutes else return
    entered = Flavor { ..@draft, name: unicode.trim(@draft.name) }
    await @form.submit(week => match existing {
      none => _ = week.add_batch(maker.id, entered, length)
      some(batch) => week.change_batch(batch.id, it => (it.flavor, it.minutes) = (entered, length))
    })
  }

  fn remove(batch_id: Int) {
    if await commands.change(week => week.remove_batch(batch_id)) {
      dialogs.close_and_focus("add-batch-{maker.id}")
    }
  }

  <dialog.AlertDialog aria-label="Batch" on.close={dialogs.close()}>
    <form on.submit={await save()}>
      <h2>
        if existing is none { "A new batch for {maker.name}" } else { "A batch for {maker.name}" }
      </h2>
      <div class="pair">
        <label>"Flavor" <input autofocus value={edit @draft.name}/></label>
        <label>
          "Minutes in the freezer" <input required inputmode="numeric" value={edit @minutes}/>
        </label>
      </div>
      <AllergenField allergens={edit @draft.allergens}/>
      <ColorField color={edit @draft.color}/>
      if @form.problem is some(problem) { <p class="alert warning" role="alert">{problem}</p> }
      <footer>
        if existing is some(batch) {
          <button type="button" class="ghost danger" on.click={await remove(batch.id)}>
            "Remove"
          </button>
        }
        <button type="button" class="end" on.click={dialogs.close()}>"Cancel"</button>
        <button class="primary" disabled={unicode.trim(@draft.name).is_empty()}>"Save"</button>
      </footer>
    </form>
  </dialog.AlertDialog>
}

fn options(names: [Text]) -> List<combobox.Option> {
  names.map(name => combobox.Option { value: name, label: name })
}

// It also suggests the allergens of other batches, so that each is spelled one way.
view AllergenField(edit allergens: List<Text>) {
  var search = ""
  live in_use = creamery.current.week.requests().flat_map(it => it.batch.flavor.allergens)
  live matches = tidy_allergens(common_allergens + @in_use).filter(name => name.contains(@search))

  // Enter takes the first one that isn't chosen yet, so that can only be what was typed, even if
  // that's nothing.
  live typed = combobox.Option {
    value: @search,
    label: if @search.is_empty() { "Nothing to add" } else { @search },
  }

  live offered: List<combobox.Option> = if @allergens.has(@search) {
    []
  } else {
    [@typed] + options(@matches.filter(name => name != @search))
  }

  <div class="allergens">
    <label for="allergens">"Allergens"</label>
    <combobox.MultiSelect
      id="allergens"
      allows_custom={true}
      chosen={options(@allergens)}
      options={@offered}
      on.search={@search = unicode.lower(unicode.trim(value))}
      on.change={@allergens = tidy_allergens(value.map(option => option.value))}
    />
    <small class="muted">"Pick from the list or type your own. Name each kind of nut."</small>
  </div>
}

view ColorField(edit color: Color) {
  <fieldset>
    <legend>"Color: {@color.name}"</legend>
    <div class="colors">
      for choice in Color.all {
        <label>
          <input
            type="radio"
            name="color"
            aria-label={choice.name}
            checked={@color == choice}
            on.change={@color = choice}
          />
          <Swatch color={choice}/>
        </label>
      }
    </div>
  </fieldset>
}
