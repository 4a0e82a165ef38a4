import icons { Icon }
import ../game

pub view Toolbar() {
  <div class="row">
    <button id="assist" data-tip="Ask the clerk for an adjustment" on.click={game.ask_clerk()}>
      <Icon name={icons.concierge_bell}/>
      "Assist"
    </button>
    <button
      class="ghost icon end"
      aria-label="Undo"
      data-tip="Undo"
      disabled={not game.history.can_undo()}
      on.click={game.step_back()}
    >
      <Icon name={icons.undo_2}/>
    </button>
    <button
      class="ghost icon"
      aria-label="Redo"
      data-tip="Redo"
      disabled={not game.history.can_redo()}
      on.click={game.step_forward()}
    >
      <Icon name={icons.redo_2}/>
    </button>
    <button class="ghost" on.click={game.start_over()}>"Start over"</button>
  </div>
}
