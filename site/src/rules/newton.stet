// Estimates how to turn the unpinned dials together so that a loop closes. A collision ties them to
// each other, so often no single one can help. This only guesses, and assist.stet tries the guess.
import ./pins { Pins }
import ./plan { Dial, Plan }
import ./room { Room }
import ./trial { Trial }

// The four ways in which a delivery can differ from the proposal, each as a share of its tolerance.
data Error { time: F64 = 0.0, place: F64 = 0.0, forward: F64 = 0.0, sideways: F64 = 0.0 }
Error is vector

fn Error.dot(self, other: Error) -> F64 {
  @time * other.time + @place * other.place + @forward * other.forward + @sideways * other.sideways
}

// Crossings are read in whole numbers, so a slope is measured over a few steps to even that out.
const probe_steps = 3

// This makes a long turn of a dial cost a little, so that the guess stays near the player's plan.
const stiffness = 1e-4
const sweeps = 300

// How many steps to turn each dial, in the order of `Dial.all`. It's none if the parcel misses.
pub fn estimate_turns(room: Room, plan: Plan, pins: Pins) -> List<F64>? {
  var remaining = try error_of(room, plan)
  slopes = Dial.all.map(dial => slope(room, plan, pins, dial, remaining))

  // This solves the least squares problem one dial at a time.
  var turns = List.filled(slopes.size, 0.0)
  for _ in 0..sweeps {
    for i, effect in slopes {
      change = -(effect.dot(remaining) + stiffness * turns[i]) / (effect.dot(effect) + stiffness)
      turns[i] += change
      remaining += effect * change
    }
  }

  turns
}

// What one step of a dial does to the error. It's zero if the dial can't be turned either way.
fn slope(room: Room, plan: Plan, pins: Pins, dial: Dial, error: Error) -> Error {
  for steps in [probe_steps, -probe_steps] {
    probe = pins.limit(plan, plan.nudged(dial, steps))
    if probe != plan and error_of(room, probe) is some(probed) {
      return (probed - error) / F64(probe.get(dial) - plan.get(dial))
    }
  }

  Error {}
}

fn error_of(room: Room, plan: Plan) -> Error? {
  :delivered(exit, _) = Trial(room, plan).outcome else return none
  proposed = plan.proposed_exit()
  Error {
    time: F64(exit.tick - proposed.tick) / F64(room.tolerance.time),
    place: F64(exit.place - proposed.place) / F64(room.tolerance.position),
    forward: F64(exit.forward - proposed.forward) / F64(room.tolerance.velocity),
    sideways: F64(exit.sideways - proposed.sideways) / F64(room.tolerance.velocity),
  }
}
