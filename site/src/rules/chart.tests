import ./desk { Attempt }
import ./pins { no_pins }
import ./postmark { award }
import ./rounds { Round }

fn percent_at(cells: [Cell], spot: Spot) -> Int? {
  :delivered(_, gaps) = (try cells.first_where(cell => cell.spot == spot)).outcome else return none
  gaps.percent()
}

test "round 5 has one closed cell at Wide, and 101 around it at Fine" {
  puzzle = Round.forwarding.puzzle
  var chart = Chart()
  chart.set_up(:exit_angle)
  wide = chart.cells(puzzle.room, puzzle.first_plan)
  expect wide.count(cell => cell.grade == :goes_in) == 14
  expect wide.filter(cell => cell.outcome.is_closed()).map(cell => cell.spot) == [Spot(8, 6)]
  expect percent_at(wide, Spot(8, 6)) == some(79) and percent_at(wide, Spot(7, 8)) == some(107)

  picked = chart.pick(puzzle.room, puzzle.first_plan, no_pins, Spot(8, 6))
  expect picked == Plan(260, 220, 94, -49, 220, 400)
  chart.set_zoom(:fine)
  fine = chart.cells(puzzle.room, picked)
  expect fine.count(cell => cell.grade is :first_class | :closed) == 101
  expect percent_at(fine, Spot(-3, 3)) == some(62)
}

test "round 2 begins with five blank columns, and a cell that closes at exactly 100%" {
  puzzle = Round.express_lane.puzzle
  cells = Chart().cells(puzzle.room, puzzle.first_plan)
  expect cells.size == 20 * 25 and cells.all(cell => cell.spot.right >= -7)
  expect cells.count(cell => cell.grade == :closed) == 6
  expect cells.count(cell => cell.grade == :first_class) == 2
  expect percent_at(cells, Spot(11, -7)) == some(8) and percent_at(cells, Spot(-2, -4)) == some(100)
  expect cells.any(cell => cell.spot == Spot(-2, -4) and cell.grade == :closed)
}

test "with the dial that's across pinned, only the middle column can be picked" (spot: Spot) {
  puzzle = Round.express_lane.puzzle
  speed = if spot.right == 0 { 330 + 20 * spot.up } else { 330 }
  expect Chart().pick(puzzle.room, puzzle.first_plan, no_pins.toggled(:aim), spot)
    == Plan { ..puzzle.first_plan, speed }
}

test "choosing the other axis's dial swaps them" {
  var chart = Chart()
  chart.set_across(:speed)
  expect chart.across == :speed and chart.up == :aim
  chart.set_up(:speed)
  expect chart == Chart()
}

test "a cell's grade is what mailing it would get" (
  round: Round,
  across: Dial,
  up: Dial,
  zoom: Zoom,
) {
  var chart = Chart()
  chart.set_across(across)
  chart.set_up(up)
  chart.set_zoom(zoom)
  room = round.puzzle.room
  for cell in chart.cells(room, round.puzzle.known_loop) {
    meeting = room.play(cell.plan)
    grade: Grade = match award(round, Attempt { plan: cell.plan }) {
      some(postmark) => if postmark.is_first_class() { :first_class } else { :closed }
      none if meeting.is_jammed => :jams
      none if room.inlet.holds(meeting.younger.end().position) => :goes_in
      none => if meeting.bumps.size > 0 { :collides } else { :nothing }
    }

    expect cell.grade == grade
  }
}
