// The sorting chart's card: its choices, its cells and their key.
import icons { Icon }
import ../charting
import ../game
import ../rules/chart { Cell, Spot, Zoom }
import ../rules/plan { Dial, Plan }
import ./cells { CellKey, Cells }
import ./units
import ./wording

// No part of the floor is ten meters from a round's mouth, so a distance has three digits at most.
const longest_distance = 999

// No real cell takes more letters or digits to describe.
const wordiest_cell = Cell {
  spot: Spot {},
  plan: Plan(
    wordiest_setting(:aim),
    wordiest_setting(:speed),
    wordiest_setting(:exit_tick),
    wordiest_setting(:exit_place),
    wordiest_setting(:exit_angle),
    wordiest_setting(:exit_speed),
  ),
  outcome: :late(longest_distance),
  grade: :nothing,
}

// It's at one end of the dial, and a minus sign takes room.
fn wordiest_setting(dial: Dial) -> Int {
  if dial.low < 0 { dial.low } else { dial.high }
}

pub view SortingChart() {
  fn put_away() {
    charting.set_open(false)
    Window.focus("chart-toggle")
  }

  <section id="chart" class="airmail chart" aria-label="Sorting chart">
    <header>
      <h2>"Sorting chart"</h2>
      <p>"Your mismatch " <strong class="own">{wording.mismatch(game.trial.outcome)}</strong></p>
      <button class="ghost icon small" aria-label="Put the chart away" on.click={put_away()}>
        <Icon name={icons.x}/>
      </button>
    </header>
    <Choices/>
    <div class="plot">
      <Axis dial={charting.chart.up} class="up"/>
      <Cells/>
      <Axis dial={charting.chart.across} class="across"/>
    </div>
    <Readout/>
    <CellKey/>
  </section>
}

view Choices() {
  <div class="choices">
    <DialChoice label="Across" dial={charting.chart.across} on.choose={charting.set_across(value)}/>
    <DialChoice label="Up" dial={charting.chart.up} on.choose={charting.set_up(value)}/>
    <div class="segmented" role="group" aria-label="Zoom">
      for zoom in Zoom.all {
        <button
          class="small"
          aria-pressed={zoom == charting.chart.zoom}
          on.click={charting.set_zoom(zoom)}
        >
          {zoom.title}
        </button>
      }
    </div>
  </div>
}

view DialChoice(label: Str, dial: Dial, on.choose: Dial) {
  <label>
    {label}
    <select value={dial} on.change={on.choose(value)}>
      for choice in Dial.all {
        <option value={choice.name}>{units.dial_name(choice)}</option>
      }
    </select>
  </label>
}

view Axis(dial: Dial, ...p) {
  <p ...>"{units.dial_name(dial)}, {units.setting(dial, charting.chart.zoom.steps)} a cell →"</p>
}

// An unseen copy of the longest reading sets its height, so that pointing at a cell moves nothing.
view Readout() {
  <div class="readout">
    <div class="longest" aria-hidden="true"><Reading cell={wordiest_cell} is_dimmed={true}/></div>
    <div id="readout" role="status">
      if charting.pointed is some(cell) {
        <Reading cell={cell} is_dimmed={charting.is_dimmed(cell)}/>
      } else if charting.cursor is not none {
        <p>"That’s beyond a dial’s range."</p>
      } else {
        <p class="muted">
          "Point at a cell, or use the arrow keys. A click, a tap or Enter picks it."
        </p>
      }
    </div>
  </div>
}

view Reading(cell: Cell, is_dimmed: Bool) {
  settings = [charting.chart.across, charting.chart.up].map(
    dial => "{units.dial_name(dial)} {units.setting(dial, cell.plan.get(dial))}"
  )

  <p>{settings.join(", ")}</p>
  <p>
    "{wording.grade_name(cell.grade)}. Mismatch "
    <strong>{wording.mismatch(cell.outcome)}</strong>
    if is_dimmed { " (pinned)" }
  </p>
}
