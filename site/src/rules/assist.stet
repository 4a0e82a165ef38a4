// The clerk behind the assist button, who guesses freely but gives every guess a trial run.
import ./newton
import ./pins { Pins, no_pins }
import ./plan { Dial, Plan }
import ./room { Room }
import ./round_figures
import ./rounding
import ./survey { survey }
import ./trial { Outcome, Trial, has_less_mismatch }

const nudge_sizes = [1, 2, 3, 5, 8, 12, 18, 27, 40, 60, 90, 135, 200]
const shares = [1.0, 0.7, 0.5, 0.3, 0.15, 0.05]
const detour_steps = 40

// An adjusted plan, and how its trial run came out.
pub data Offer { plan: Plan, outcome: Outcome }

pub spec fn is_improvement(offer: Offer, room: Room, plan: Plan) -> Bool {
  offer.outcome == Trial(room, offer.plan).outcome
    and has_less_mismatch(offer.outcome, Trial(room, plan).outcome)
}

// Whether just one dial is unpinned, and some setting of it is better.
pub spec fn can_one_dial_help(room: Room, plan: Plan, pins: Pins) -> Bool {
  any dial: Dial {
    pins.has_all_but(dial) and any setting in dial.low..=dial.high {
      has_less_mismatch(Trial(room, plan.turned(dial, setting)).outcome, Trial(room, plan).outcome)
    }
  }
}

// The clerk's advice, in round figures. An offer has to reduce the mismatch, so if rounding would
// lose all of the gain, the advice is given as it was worked out.
pub fn suggest(room: Room, plan: Plan, known_loop: Plan, pins: Pins = no_pins) -> Offer? {
  claim if result is some(offer) { is_improvement(offer, room, plan) }
  claim if result is some(offer) { pins.allow(plan, offer.plan) }

  // It never gives up while the loop that it knows would be better, and the pins allow that.
  claim if has_less_mismatch(Trial(room, known_loop).outcome, Trial(room, plan).outcome) {
    result is not none or not pins.allow(plan, known_loop)
  }

  claim if can_one_dial_help(room, plan, pins) { result is not none }

  // The offer is the rounded advice whenever that helps, and only otherwise the unrounded.
  claim if fine_advice(room, plan, known_loop, pins) is some(advice) {
    rounded = round_figures.round_changes(plan, advice.plan)
    helps = has_less_mismatch(Trial(room, rounded).outcome, Trial(room, plan).outcome)
    result is some(offer) and offer.plan == if helps { rounded } else { advice.plan }
  }

  // No dial moves just for the sake of a round figure.
  claim if result is some(offer) {
    fine_advice(room, plan, known_loop, pins) is some(advice) and every dial: Dial {
      if advice.plan.get(dial) == plan.get(dial) { offer.plan.get(dial) == plan.get(dial) }
    }
  }

  fine = try fine_advice(room, plan, known_loop, pins)
  try_out(room, round_figures.round_changes(plan, fine.plan), Trial(room, plan).outcome) else fine
}

// The clerk prefers the advice that's easiest to follow: one dial if that helps a lot, and
// otherwise several. Only as a last resort does it steer toward a loop that it already knows.
fn fine_advice(room: Room, plan: Plan, known_loop: Plan, pins: Pins) -> Offer? {
  claim if result is some(offer) { is_improvement(offer, room, plan) }
  claim if result is some(offer) { pins.allow(plan, offer.plan) }
  claim if has_less_mismatch(Trial(room, known_loop).outcome, Trial(room, plan).outcome) {
    result is not none or not pins.allow(plan, known_loop)
  }

  claim if can_one_dial_help(room, plan, pins) { result is not none }

  current = Trial(room, plan).outcome
  if Dial.all.first_where(dial => pins.has_all_but(dial)) is some(only_dial) {
    prove if pins.allow(plan, known_loop) {
      known_loop == plan.turned(only_dial, known_loop.get(only_dial))
    }

    return best_setting(room, plan, only_dial, current)
  }

  (singles, joints) = (single_turns(room, plan, pins), joint_turns(room, plan, pins))
  for guesses in [singles, joints] {
    if best_of(room, guesses, current) is some(offer) and helps_a_lot(offer.outcome, current) {
      return offer
    }
  }

  goal = pins.limit(plan, known_loop)
  detours = steps_between(plan, goal, pins)
  for guess in detours {
    if try_out(room, guess, current) is some(offer) and helps_a_lot(offer.outcome, current) {
      return offer
    }
  }

  if try_out(room, goal, current) is some(offer) { return offer }
  best_of(room, singles + joints + detours, current)
}

fn try_out(room: Room, guess: Plan, to_beat: Outcome) -> Offer? {
  outcome = Trial(room, guess).outcome
  if has_less_mismatch(outcome, to_beat) { Offer { plan: guess, outcome } } else { none }
}

fn best_of(room: Room, guesses: [Plan], current: Outcome) -> Offer? {
  claim if result is some(offer) {
    offer.outcome == Trial(room, offer.plan).outcome and has_less_mismatch(offer.outcome, current)
  }

  claim if result is some(offer) { guesses.has(offer.plan) }
  claim if result is none {
    every guess in guesses { not has_less_mismatch(Trial(room, guess).outcome, current) }
  }

  var best: Offer? = none
  for guess in guesses {
    offer = try_out(room, guess, current) else continue
    if has_less_mismatch(offer.outcome, best?.outcome else current) { best = offer }
  }

  best
}

// Tries every setting of a dial. Of two that tie, it takes the one that's nearer to the plan's.
fn best_setting(room: Room, plan: Plan, dial: Dial, current: Outcome) -> Offer? {
  claim if result is some(offer) {
    every other: Dial { other == dial or offer.plan.get(other) == plan.get(other) }
  }

  claim if result is none {
    every setting in dial.low..=dial.high {
      not has_less_mismatch(Trial(room, plan.turned(dial, setting)).outcome, current)
    }
  }

  guesses = List.filled_by(dial.high - dial.low + 1, step => plan.turned(dial, dial.low + step))
  best_of(room, guesses.sorted_by(guess => (guess.get(dial) - plan.get(dial)).abs()), current)
}

// Whether an improvement gets the parcel into the chute, takes a fifth off the mismatch or closes
// the loop. A nearer miss doesn't count, since it's seldom on the way to a loop.
table helps_a_lot(after: Outcome, before: Outcome) -> Bool {
  :delivered(_, a) | :delivered(_, b) => 5 * a.percent() <= 4 * b.percent() or a.agree() != b.agree()
  :delivered(_, _) | _                => true
  _                | _                => false
}

fn single_turns(room: Room, plan: Plan, pins: Pins) -> List<Plan> {
  claim every guess in result { pins.allow(plan, guess) }

  dials = Dial.all.filter(dial => not pins.has(dial))
  var guesses = List<Plan>()
  for size in nudge_sizes {
    for dial in dials {
      guesses += [plan.nudged(dial, size), plan.nudged(dial, -size)]
    }
  }

  // A way into the chute can be narrow enough to fall between two nudges.
  for dial in dials {
    for stretch in survey(room, plan, dial).filter(stretch => stretch.prospect == :goes_in) {
      guesses.push(plan.turned(dial, (stretch.from + stretch.to) / 2))
    }
  }

  guesses
}

fn joint_turns(room: Room, plan: Plan, pins: Pins) -> List<Plan> {
  claim every guess in result { pins.allow(plan, guess) }

  turns = newton.estimate_turns(room, plan, pins) else return []
  shares.map(share => pins.limit(plan, turned_by(plan, turns, share)))
}

// The nearest come first, so that the clerk gives away as little of its answer as it can.
fn steps_between(from: Plan, to: Plan, pins: Pins) -> List<Plan> {
  claim every guess in result { pins.allow(from, guess) }

  turns = Dial.all.map(dial => F64(to.get(dial) - from.get(dial)))
  List.filled_by(detour_steps, step => {
    pins.limit(from, turned_by(from, turns, F64(step) / F64(detour_steps)))
  })
}

fn turned_by(plan: Plan, turns: [F64], share: F64) -> Plan {
  var turned = plan
  for i, dial in Dial.all {
    turned = turned.nudged(dial, rounding.nearest(turns[i] * share))
  }

  turned
}
