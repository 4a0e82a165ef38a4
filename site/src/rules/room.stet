// A room of the post office, which is one puzzle.
import ./chute { Mouth }
import ./comparison { Tolerance }
import ./floor { Bumper }
import ./meeting { Meeting }
import ./motion { Motion }
import ./plan { Plan, Unit }
import ./vector { Vector }

// The parcel is thrown from the `counter`, and an aim of zero sends it along `facing`.
pub data Room {
  counter: Vector,
  facing: Vector,
  inlet: Mouth,
  outlet: Mouth,
  bumpers: List<Bumper> = [],
  tolerance: Tolerance,
}

pub fn Room.throw(self, plan: Plan) -> Motion {
  velocity = @facing.turned(Unit.degrees.from_steps(plan.aim)) * F64(plan.speed)
  Motion { time: 0.0, position: @counter, velocity }
}

pub fn Room.exit(self, plan: Plan) -> Motion { @outlet.motion(plan.proposed_exit()) }

pub fn Room.play(self, plan: Plan) -> Meeting { meeting.meet(@throw(plan), @exit(plan), @bumpers) }
