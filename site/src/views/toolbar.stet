import icons { Icon }
import ../charting
import ../game

pub view Toolbar() {
  fn toggle_chart() {
    charting.set_open(not charting.is_open)
    if charting.is_open { Window.scroll_into_view("chart") }
  }

  <div class="row toolbar">
    <button id="assist" data-tip="Ask the clerk for an adjustment" on.click={game.ask_clerk()}>
      <Icon name={icons.concierge_bell}/>
      "Assist"
    </button>
    <button id="chart-toggle" aria-pressed={charting.is_open} on.click={toggle_chart()}>
      "Chart"
    </button>
    <button
      class="ghost icon end"
      aria-label="Undo"
      data-tip="Undo"
      disabled={not game.history.can_undo()}
      on.click={game.step_back()}
    >
      <Icon name={icons.undo_2}/>
    </button>
    <button
      class="ghost icon"
      aria-label="Redo"
      data-tip="Redo"
      disabled={not game.history.can_redo()}
      on.click={game.step_forward()}
    >
      <Icon name={icons.redo_2}/>
    </button>
    <button class="ghost" on.click={game.start_over()}>"Start over"</button>
  </div>
}
