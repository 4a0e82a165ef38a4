// Which of the sorting chart's cells the pointer and the keys point at, and pick.
import ../charting
import ../game
import ../rules/chart { Offset, Spot, reach, side }
import ../rules/plan { Plan }

// Its events have to come from the picture of the cells, since they're measured against that.
pub helper cell_pointer() {
  var plan_at_press: Plan? = none
  var last_pointed_from: (F64, F64)? = none

  // A click's own position is rounded to a whole pixel, which can be in the next cell.
  var spot_at_release: Spot? = none

  pub fn point(event: PointerEvent) {
    @last_pointed_from = (event.client_x, event.client_y)
    charting.point_at(spot_under(event))
  }

  pub fn press() { @plan_at_press = game.plan }

  // While the pointer rests, a key or a new layout can part it from the cell in the readout. That's
  // the one to pick.
  pub fn release(event: PointerEvent) {
    has_moved = @last_pointed_from != some((event.client_x, event.client_y))
    if has_moved or charting.cursor is none { point(event) }
    @spot_at_release = charting.cursor
  }

  // The cells shift whenever the plan changes. So after half a double click, or a press that took a
  // typed setting, the one under the pointer isn't the one that was aimed at.
  pub fn click(event: PointerEvent) {
    spot = @spot_at_release else return
    if event.click_count != 2 and @plan_at_press == some(game.plan) { charting.pick(spot) }
  }
}

fn spot_under(event: PointerEvent) -> Spot? {
  column = try (F64(side) * event.x / event.width).floor().to_int()
  row = try (F64(side) * event.y / event.height).floor().to_int()
  Spot(try Offset.of(column - reach), try Offset.of(reach - row))
}

pub fn press_key(event: KeyEvent) {
  if event.alt or event.ctrl or event.meta { return }

  var spot = charting.cursor else Spot {}
  match event.key {
    "ArrowLeft" => spot.right = max(spot.right - 1, -reach)
    "ArrowRight" => spot.right = min(spot.right + 1, reach)
    "ArrowDown" => spot.up = max(spot.up - 1, -reach)
    "ArrowUp" => spot.up = min(spot.up + 1, reach)
    "Enter" => {
      before = game.plan
      charting.pick(spot)

      // The cursor goes with the cell that was picked, which is now in the middle.
      if game.plan != before { spot = Spot {} }
    }
    else => return
  }

  charting.point_at(spot)
  event.prevent_default()
}
