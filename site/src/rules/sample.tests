// A room that's simple enough to work out on paper, for the other tests to share.
import ./chute
import ./comparison { Tolerance }
import ./plan { Plan }
import ./room { Room }
import ./vector { Vector }

pub const corridor = Room {
  counter: Vector(360.0, 270.0),
  facing: Vector(1.0, 0.0),
  inlet: chute.inlet(:right, 270.0),
  outlet: chute.outlet(:left, 270.0),
  tolerance: Tolerance { position: 100, velocity: 200, time: 5 },
}

// The parcel dawdles along at 120 cm/s. After a second it's at 480, where its older self runs into
// it from 420. They swap speeds, and the last 420 cm take one more second.
pub const perfect = Plan {
  aim: 0,
  speed: 120,
  exit_tick: 0,
  exit_place: 0,
  exit_angle: 0,
  exit_speed: 420,
}
