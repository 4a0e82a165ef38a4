// The sorting chart, which tries two dials together at the settings around a plan.
import ./pins { Pins }
import ./plan { Dial, Plan }
import ./postmark { first_class_percent }
import ./room { Room }
import ./trial { Outcome, Trial }

// There are this many cells on each side of the middle one.
pub const reach = 12
pub const side = 2 * reach + 1

pub type Offset = Int where -reach <= it <= reach

// A place in the chart, counted in cells from the middle.
pub data Spot { right: Offset = 0, up: Offset = 0 }

pub fn Spot.new(right: Offset, up: Offset) -> Spot { Spot { right, up } }

pub table Zoom | title: Str | steps: Int {
  wide         | "Wide"     | 20
  near         | "Near"     | 5
  fine         | "Fine"     | 1
}

pub type Grade = first_class | closed | goes_in | jams | collides | nothing

pub data Cell { spot: Spot, plan: Plan, outcome: Outcome, grade: Grade }

pub type Chart {
  pub readonly across: Dial = :aim,
  pub readonly up: Dial = :speed,
  pub readonly zoom: Zoom = :wide,
}
  claim @across != @up

pub fn Chart.new() -> Chart { Chart {} }

// Choosing the other axis's dial swaps the two.
pub fn Chart.set_across(edit self, dial: Dial) {
  if dial == @up { @up = @across }
  @across = dial
}

pub fn Chart.set_up(edit self, dial: Dial) {
  if dial == @across { @across = @up }
  @up = dial
}

pub fn Chart.set_zoom(edit self, zoom: Zoom) { @zoom = zoom }

// The setting that's some cells away from the plan's. It may be out of the dial's range.
pub fn Chart.setting(self, plan: Plan, dial: Dial, cells: Offset) -> Int {
  claim result - plan.get(dial) == match @zoom {
    :wide => 20 * cells
    :near => 5 * cells
    :fine => cells
  }

  plan.get(dial) + cells * @zoom.steps
}

// It's none if either setting is beyond its dial's range.
pub fn Chart.cell(self, room: Room, middle: Plan, spot: Spot) -> Cell? {
  spec x = @setting(middle, @across, spot.right)
  spec y = @setting(middle, @up, spot.up)
  claim (result is not none) == (@across.low <= x <= @across.high and @up.low <= y <= @up.high)
  claim if result is some(cell) {
    cell.spot == spot and cell.plan.get(@across) == x and cell.plan.get(@up) == y
  }

  claim if spot.right == 0 and spot.up == 0 { result is some(cell) and cell.plan == middle }

  (across, up) = (@setting(middle, @across, spot.right), @setting(middle, @up, spot.up))
  plan = middle.turned(@across, across).turned(@up, up)
  if plan.get(@across) != across or plan.get(@up) != up { return none }
  run = Trial(room, plan)
  Cell { spot, plan, outcome: run.outcome, grade: grade_of(run) }
}

pub fn Chart.cells(self, room: Room, middle: Plan) -> List<Cell> {
  var cells = List<Cell>()
  for up in -reach..=reach {
    for right in -reach..=reach {
      if @cell(room, middle, Spot(right, up)) is some(cell) { cells.push(cell) }
    }
  }

  cells
}

// The plan that the player has after picking a spot.
pub fn Chart.pick(self, room: Room, middle: Plan, pins: Pins, spot: Spot) -> Plan {
  // It's exactly what the cell shows. A blank or dimmed one changes nothing.
  claim if @cell(room, middle, spot) is some(cell) and pins.allow(middle, cell.plan) {
    result == cell.plan
      and Trial(room, result).outcome == cell.outcome
      and grade_of(Trial(room, result)) == cell.grade
  } else {
    result == middle
  }

  // It moves no third dial, and no pinned one.
  claim every dial: Dial {
    result.get(dial) == middle.get(dial)
      or ((dial == @across or dial == @up) and not pins.has(dial))
  }

  cell = @cell(room, middle, spot) else return middle
  if pins.allow(middle, cell.plan) { cell.plan } else { middle }
}

fn grade_of(run: Trial) -> Grade {
  claim (result is :first_class | :closed) == run.outcome.is_closed()
  claim (result is :first_class) == (run.outcome is :delivered(_, gaps) and gaps.percent() <= 25)

  match run.outcome {
    :delivered(_, gaps) if gaps.percent() <= first_class_percent => :first_class
    :delivered(_, gaps) => if gaps.agree() { :closed } else { :goes_in }
    :jammed => :jams
    :missed(_) | :late(_) => if run.meeting.bumps.is_empty() { :nothing } else { :collides }
  }
}
