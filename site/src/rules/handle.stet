// The three things on the floor that can be dragged, and what dragging each does to a plan.
import ./floor
import ./motion { Motion }
import ./plan { Plan, Unit }
import ./room { Room }
import ./rounding
import ./vector { Vector }

// An arrow begins at the parcel's rim, and reaches as far as it slides in this many seconds.
const arrow_seconds = 0.4

pub type Handle = throw_arrow | exit_arrow | exit_parcel

pub fn arrow_tip(motion: Motion) -> Vector {
  motion.position + motion.velocity.unit() * floor.parcel_radius + motion.velocity * arrow_seconds
}

pub fn Handle.position(self, room: Room, plan: Plan) -> Vector {
  match self {
    :throw_arrow => arrow_tip(room.throw(plan))
    :exit_arrow => {
      // The exit's own velocity is rounded, which at a low speed is enough to shift its angle.
      heading = room.outlet.forward.turned(Unit.degrees.from_steps(plan.exit_angle))
      velocity = heading * F64(plan.exit_speed)
      arrow_tip(Motion { ..room.exit(plan), velocity })
    }
    :exit_parcel => room.exit(plan).position
  }
}

// The plan that puts this handle as near to `spot` as the dials allow.
pub fn Handle.moved(self, room: Room, plan: Plan, spot: Vector) -> Plan {
  match self {
    :throw_arrow => {
      (angle, speed) = read_arrow(spot - room.counter, room.facing)
      plan.turned(:aim, angle).turned(:speed, speed)
    }
    :exit_arrow => {
      (angle, speed) = read_arrow(spot - room.exit(plan).position, room.outlet.forward)
      plan.turned(:exit_angle, angle).turned(:exit_speed, speed)
    }
    :exit_parcel => plan.turned(:exit_place, rounding.nearest(room.outlet.place_of(spot)))
  }
}

fn read_arrow(arrow: Vector, straight_ahead: Vector) -> (Int, Int) {
  angle = Unit.degrees.nearest_steps(arrow.degrees_from(straight_ahead))
  (angle, rounding.nearest((arrow.length() - floor.parcel_radius) / arrow_seconds))
}
