// The route of the tube that joins the chute's mouths, round the outside of the floor.
import ../rules/chute { Mouth }
import ../rules/floor { Side }
import ../rules/room { Room }
import ../rules/vector { Vector }

pub const distance_from_floor = 50.0

// It goes from the inlet to the outlet, by the shorter way round.
pub fn route(room: Room) -> List<Vector> {
  one_way = clockwise(room.inlet, room.outlet)
  other_way = clockwise(room.outlet, room.inlet).reversed()
  if length(one_way) <= length(other_way) { one_way } else { other_way }
}

fn clockwise(from: Mouth, to: Mouth) -> List<Vector> {
  var points: List<Vector> = [behind(from)]
  var side = from.side
  while side != to.side {
    next = Side.all[(Int(side) + 1) % Side.all.size]
    points.push(next.corner - (side.inward + next.inward) * distance_from_floor)
    side = next
  }

  points + [behind(to)]
}

fn behind(mouth: Mouth) -> Vector { mouth.center - mouth.side.inward * distance_from_floor }

fn length(points: [Vector]) -> F64 {
  var total = 0.0
  for i in 1..points.size { total += points[i - 1].distance_to(points[i]) }
  total
}
