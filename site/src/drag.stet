// The handle that the pointer is holding, if any.
import ./game
import ./rules/handle { Handle }
import ./rules/rounds { Round }
import ./rules/vector { Vector }

// While Shift is down, a handle moves this share of the way that the pointer does.
const fine_gearing = 0.2

// `spot` is where the handle would be if no dial had a limit. `pointer` is in the window's pixels.
data Grip { handle: Handle, round: Round, spot: Vector, pointer_id: Int, pointer: Vector }

var grip: Grip? = none

pub fn grab(handle: Handle, event: PointerEvent) {
  if event.button != 0 { return }
  game.end_gesture()
  @grip = Grip {
    handle,
    round: game.round,
    spot: handle.position(game.room, game.plan),
    pointer_id: event.id,
    pointer: Vector(event.client_x, event.client_y),
  }
}

pub fn follow(event: PointerEvent, centimeters_per_pixel: F64) {
  held = @grip else return
  if held.pointer_id != event.id or held.round != game.round { return }

  pointer = Vector(event.client_x, event.client_y)
  gearing = if event.shift { fine_gearing } else { 1.0 }
  spot = held.spot + (pointer - held.pointer) * (centimeters_per_pixel * gearing)
  @grip = Grip { ..held, spot, pointer }
  game.adjust(held.handle.moved(game.room, game.plan, spot))
}

pub fn release(event: PointerEvent) {
  if @grip?.pointer_id != some(event.id) { return }
  @grip = none
  game.end_gesture()
}
