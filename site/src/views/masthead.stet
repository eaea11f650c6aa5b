import icons { Icon }
import widgets/menus
import ../state/commands
import ../state/creamery
import ../state/history
import ./dialogs
import ./starting_over

pub view Masthead() {
  <header class="masthead">
    <p class="nameplate">"Sharing the Batch Freezer"</p>
    <div class="tools screen-only">
      <a class="button wide-only" href="#requests">
        <Icon name={icons.pencil}/>"Edit the requests"
      </a>
      <button
        class="ghost icon"
        aria-label="Undo"
        data-tip="Undo"
        disabled={not history.can_undo}
        on.click={commands.step_through_history(:back)}
      >
        <Icon name={icons.undo_2}/>
      </button>
      <button
        class="ghost icon"
        aria-label="Redo"
        data-tip="Redo"
        disabled={not history.can_redo}
        on.click={commands.step_through_history(:forward)}
      >
        <Icon name={icons.redo_2}/>
      </button>
      <WeekMenu/>
    </div>
  </header>
}

view WeekMenu() {
  <menus.Menu class="ghost icon" aria-label="More">
    view label() { <Icon name={icons.ellipsis}/> }
    <menus.MenuLink class="narrow-only" href="#requests">"Go to the requests"</menus.MenuLink>
    <menus.MenuItem
      disabled={creamery.current.schedule.slots().is_empty()}
      on.click={dialogs.show(:run_sheet)}
    >
      "Show the run sheet"
    </menus.MenuItem>
    <menus.MenuItem on.click={Window.print()}>"Print the graphic"</menus.MenuItem>
    <hr/>
    <menus.MenuItem on.click={starting_over.offer(:next_week)}>
      "Start next week, with the same makers"
    </menus.MenuItem>
    <menus.MenuItem on.click={starting_over.offer(:no_makers)}>
      "Start with no makers"
    </menus.MenuItem>
    <menus.MenuItem on.click={starting_over.offer(:sample)}>"Bring back the sample"</menus.MenuItem>
  </menus.Menu>
}
