// Each maker's batches, in order of preference.
import icons { Icon }
import extra/sortable { Sortable }
import ../rules/plan { Plan }
import ../rules/sample { sample_week }
import ../rules/week { Batch, Maker, Weekday }
import ../state/commands
import ../words/limits { limit_in_words }
import ../words/steps { allergen_list }
import ./dialogs
import ./starting_over
import ./swatch { Swatch }

pub view Requests(plan: Plan) {
  <section id="requests" class="requests">
    <h2 class="rubric">"This week’s requests"</h2>
    <div class="row">
      <p class="hint">
        if plan.week.makers.is_empty() {
          "Begin by adding a maker."
        } else {
          "Favorites come first. Drag a batch to reorder it."
        }
        if plan.week == sample_week() {
          " These makers are invented. "
          <button class="link" on.click={starting_over.offer(:no_makers)}>
            "Start with your own"
          </button>
        }
      </p>
      <button class="end" on.click={dialogs.show(:hours)}>
        <Icon name={icons.clock}/>"Hours and cleaning"
      </button>
      <button id="add-maker" class="primary" on.click={dialogs.show(:new_maker)}>
        <Icon name={icons.plus}/>"Add a maker"
      </button>
    </div>
    <div class="makers">
      for maker in plan.week.makers { <WishList plan={plan} maker={maker}/> }
    </div>
  </section>
}

fn after_moves(take batches: List<Batch>, moves: [sortable.Move<Int>]) -> List<Batch> {
  for move in moves { move.apply(edit batches, batch => batch.id) }
  batches
}

view WishList(plan: Plan, maker: Maker) {
  // A row that has been dropped stays there while that's saved.
  var unsaved = List<sortable.Move<Int>>()
  live batches = after_moves(maker.batches, @unsaved)

  fn reorder(move: sortable.Move<Int>) {
    @unsaved.push(move)
    save_move(move)
  }

  action save_move(move: sortable.Move<Int>) {
    queue if running

    await commands.change(
      week => week.change_maker(maker.id, it => it.batches = after_moves(it.batches, [move]))
    )
    _ = @unsaved.remove(0)
  }

  <article class="wish-list">
    <header>
      <h3>{maker.name}</h3>
      <EditButton name={maker.name} opens={:maker(maker.id)}/>
    </header>
    if not maker.limits.is_empty() {
      <ul class="limits" aria-label="When {maker.name} can come">
        for limit in maker.limits { <li>{limit_in_words(limit, plan.week)}</li> }
      </ul>
    }
    <Sortable
      items={@batches}
      id={batch => batch.id}
      name={batch => batch.flavor.name}
      label="Batches for {maker.name}"
      on.move={reorder(value)}
    >
      view row(batch) {
        <Wish batch={batch} day={plan.schedule.find(batch.id)?.0}/>
      }
    </Sortable>
    <button
      id="add-batch-{maker.id}"
      class="ghost small add"
      aria-label="Add a batch for {maker.name}"
      on.click={dialogs.show(:new_batch(maker.id))}
    >
      <Icon name={icons.plus}/>"Add a batch"
    </button>
  </article>
}

view Wish(batch: Batch, day: Weekday?) {
  <div class="wish">
    <Swatch color={batch.flavor.color}/>
    <div>
      <b>{batch.flavor.name}</b>
      <small>"{batch.minutes} min · {allergen_list(batch.flavor)}"</small>
    </div>
    <span class="badge" class.danger={day is none}>
      if batch.pin is not none { <Icon name={icons.pin}/> }
      {day?.short else "Left out"}
    </span>
    <EditButton name={batch.flavor.name} opens={:batch(batch.id)}/>
  </div>
}

view EditButton(name: Str, opens: dialogs.Dialog) {
  <button class="ghost icon small" aria-label="Edit {name}" on.click={dialogs.show(opens)}>
    <Icon name={icons.pencil}/>
  </button>
}
