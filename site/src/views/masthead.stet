import icons { Icon }
import ../creamery

pub view Masthead() {
  <header class="masthead">
    <p class="nameplate">"Sharing the Batch Freezer"</p>
    <div class="tools screen-only">
      <button
        class="ghost icon"
        aria-label="Undo"
        data-tip="Undo"
        disabled={not creamery.can_undo}
        on.click={creamery.step_through_history(:back)}
      >
        <Icon name={icons.undo_2}/>
      </button>
      <button
        class="ghost icon"
        aria-label="Redo"
        data-tip="Redo"
        disabled={not creamery.can_redo}
        on.click={creamery.step_through_history(:forward)}
      >
        <Icon name={icons.redo_2}/>
      </button>
    </div>
  </header>
}
