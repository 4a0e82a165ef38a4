// The sorting chart's cells. A drag redraws them all, so those that look alike share one path.
import ../charting
import ../game
import ../rules/chart { Cell, Grade, Spot, reach, side }
import ./cell_input { cell_pointer, press_key }
import ./wording

// A parcel that goes in is a shade paler for each of these that its mismatch is over.
const shade_percents = [150, 250, 400, 700]

pub view Cells() {
  <div
    role="application"
    aria-label="Chart cells"
    aria-describedby="readout"
    tabindex="0"
    on.keydown={press_key(event)}
    on.blur={charting.point_at(none)}
  >
    <Picture/>
  </div>
}

view Picture() {
  live pointer = cell_pointer()
  live cells = charting.chart.cells(game.room, game.plan)
  live dimmed = @cells.filter(cell => charting.is_dimmed(cell))

  <svg
    class="cells"
    class.pickable={charting.pointed is some(cell) and not charting.is_dimmed(cell)}
    viewBox="{-reach} {-reach} {side} {side}"
    role="presentation"
    on.pointerdown={@pointer.press()}
    on.pointermove={@pointer.point(event)}
    on.pointerleave={charting.point_at(none)}
    on.pointerup={@pointer.release(event)}
    on.click={@pointer.click(event)}
  >
    for grade in Grade.all {
      graded = @cells.filter(cell => cell.grade == grade)
      for shade in 0..shade_count(grade) {
        spots = graded.filter(cell => shade_of(cell) == shade).map(cell => cell.spot)
        <Squares grade={grade} shade={shade} spots={spots}/>
      }
    }
    <path class="dimmed" d={squares(@dimmed.map(cell => cell.spot))}/>
    <path class="middle" d={squares([Spot {}])}/>
    if charting.cursor is some(spot) {
      <path class="cursor" d={drawn_at([spot], "m-.25 -.25 h1.5 v1.5 h-1.5")}/>
    }
  </svg>
}

// In this order it takes just three lines on a phone, which has no room for a fourth.
pub view CellKey() {
  <ul class="cell-key" aria-label="Key to the chart">
    <Entry label="Your plan"><path class="middle" d={squares([Spot {}])}/></Entry>
    for grade in Grade.all {
      <Entry label={wording.grade_name(grade)} width={shade_count(grade)}>
        for shade in 0..shade_count(grade) {
          <Squares grade={grade} shade={shade} spots={[Spot(shade, 0)]}/>
        }
      </Entry>
    }
    <Entry label="Out of range"><path class="blank" d={squares([Spot {}])}/></Entry>
    <Entry label="Moves a pinned dial"><path class="dimmed" d={squares([Spot {}])}/></Entry>
  </ul>
}

view Entry(label: Str, width: Int = 1, children: view()) {
  <li>
    <svg viewBox="0 0 {width} 1" aria-hidden="true">children()</svg>
    {label}
    if width > 1 { " (darker is closer)" }
  </li>
}

view Squares(grade: Grade, shade: Int, spots: [Spot]) {
  <path class="{grade.name} shade-{shade}" d={squares(spots)}/>
  match grade {
    :first_class => <path
      class="star"
      d={drawn_at(spots, "m.5 .08 .25 .78 -.66 -.48 h.82 l-.66 .48")}
    />
    :closed => <path
      class="dot"
      d={drawn_at(spots, "m.3 .5 a.2 .2 0 0 0 .4 0 a.2 .2 0 0 0 -.4 0")}
    />
    else => {}
  }
}

fn shade_count(grade: Grade) -> Int {
  if grade == :goes_in { shade_percents.size + 1 } else { 1 }
}

fn shade_of(cell: Cell) -> Int {
  :delivered(_, gaps) = cell.outcome else return 0
  shade_percents.count(percent => gaps.percent() > percent)
}

fn squares(spots: [Spot]) -> Text { drawn_at(spots, "h1 v1 h-1") }

// Repeats a shape, from the top left corner of each spot.
fn drawn_at(spots: [Spot], shape: Str) -> Text {
  spots.map(spot => "M{spot.right} {-spot.up} {shape} z").join("")
}
