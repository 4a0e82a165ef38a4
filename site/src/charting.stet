// What the sorting chart shows, and the spot that's being pointed at. None of it is saved.
import ./game
import ./rules/chart { Cell, Chart, Spot, Zoom }
import ./rules/plan { Dial }

pub var is_open = true
pub var chart = Chart()
pub var cursor: Spot? = none

pub live pointed = if @cursor is some(spot) {
  @chart.cell(game.room, game.plan, spot)
} else {
  none
}

// A cell is dimmed if picking it would move a pinned dial.
pub fn is_dimmed(cell: Cell) -> Bool { not game.pins.allow(game.plan, cell.plan) }

pub fn set_open(is_open: Bool) {
  @is_open = is_open
  @cursor = none
}

pub fn set_across(dial: Dial) { @chart.set_across(dial) }
pub fn set_up(dial: Dial) { @chart.set_up(dial) }
pub fn set_zoom(zoom: Zoom) { @chart.set_zoom(zoom) }
pub fn point_at(spot: Spot?) { @cursor = spot }

pub fn pick(spot: Spot) {
  game.adjust_once(@chart.pick(game.room, game.plan, game.pins, spot))
}
