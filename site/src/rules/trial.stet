// Runs a plan, and judges whether its loop closes.
import ./chute { Crossing }
import ./comparison { Gaps }
import ./meeting { Meeting }
import ./plan { Plan }
import ./room { Room }

pub type Outcome = delivered(exit: Crossing, gaps: Gaps) | missed(centimeters: Int) | jammed

pub data Trial { meeting: Meeting, outcome: Outcome }

// How the thrown parcel really goes into the chute, if it does.
pub fn entry(room: Room, meeting: Meeting) -> Crossing? {
  end = meeting.younger.end()
  if meeting.is_jammed or room.inlet.distance_to(end.position) > 1e-6 { return none }
  room.inlet.measure(end)
}

// The rule of the game: the parcel goes in, and two seconds before that it was proposed to come out
// at the same position and velocity, all within the room's tolerance.
pub spec fn closes_loop(room: Room, plan: Plan) -> Bool {
  entry(room, room.play(plan)) is some(actual)
    and comparison.agree_within(chute.deliver(actual), plan.proposed_exit(), room.tolerance)
}

pub fn Trial.new(room: Room, plan: Plan) -> Trial {
  claim result.outcome.is_closed() == closes_loop(room, plan)

  meeting = room.play(plan)
  outcome: Outcome = if entry(room, meeting) is some(actual) {
    exit = chute.deliver(actual)
    :delivered(exit, comparison.compare(exit, plan.proposed_exit(), room.tolerance))
  } else if meeting.is_jammed {
    :jammed
  } else {
    :missed(chute.nearest(room.inlet.distance_to(meeting.younger.end().position).ceil()))
  }

  Trial { meeting, outcome }
}

pub fn Outcome.is_closed(self) -> Bool { self is :delivered(_, gaps) and gaps.agree() }

// Whether the first outcome has strictly less mismatch than the second.
pub table has_less_mismatch(first: Outcome, second: Outcome) -> Bool {
  :delivered(_, a) | :delivered(_, b) => a.percent() < b.percent()
  :delivered(_, _) | _                => true
  :missed(a)       | :missed(b)       => a < b
  :missed(_)       | :jammed          => true
  _                | _                => false
}

// Less mismatch can't lead in a circle, and can't open a loop that was closed.
pub proof fn less_mismatch_is_progress(a: Outcome, b: Outcome, c: Outcome) {
  claim not has_less_mismatch(a, a)
  claim if has_less_mismatch(a, b) and has_less_mismatch(b, c) { has_less_mismatch(a, c) }
  claim if has_less_mismatch(a, b) and b.is_closed() { a.is_closed() }
}
