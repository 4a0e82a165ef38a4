// Runs a plan, and judges whether its loop closes.
import ./chute { Crossing }
import ./comparison { Gap, Gaps }
import ./meeting { Meeting }
import ./plan { Plan }
import ./room { Room }
import ./rounding

// A parcel has missed if it drops off the floor, and is late if it's still there at closing time.
// Either way, it ends up some centimeters from the mouth.
pub type Outcome =
  | delivered(exit: Crossing, gaps: Gaps)
  | missed(centimeters: Int)
  | late(centimeters: Int)
  | jammed

pub data Trial { meeting: Meeting, outcome: Outcome }

// How the thrown parcel really goes into the chute, if it does.
pub fn entry(room: Room, meeting: Meeting) -> Crossing? {
  end = meeting.younger.end()
  if meeting.is_jammed or not room.inlet.holds(end.position) { return none }
  room.inlet.measure(end)
}

// The rule of the game: the parcel goes in, and two seconds before that it was proposed to come out
// at the same position and velocity, all within the room's tolerance.
pub spec fn closes_loop(room: Room, plan: Plan) -> Bool {
  entry(room, room.play(plan)) is some(actual)
    and comparison.agree_within(chute.deliver(actual), plan.proposed_exit(), room.tolerance)
}

// Whether an outcome tells the truth about a plan's run.
pub spec fn is_outcome_of(outcome: Outcome, room: Room, plan: Plan) -> Bool {
  run = room.play(plan)
  match outcome {
    :jammed => run.is_jammed
    :missed(_) | :late(_) => not run.is_jammed
      and entry(room, run) is none
      and (outcome is :late(_)) == (run.younger.end_time >= 6.0)
    :delivered(exit, gaps) => not run.is_jammed
      and entry(room, run) is some(actual)
      and exit == chute.deliver(actual)
      and comparison.are_gaps_between(gaps, exit, plan.proposed_exit(), room.tolerance)
  }
}

pub fn Trial.new(room: Room, plan: Plan) -> Trial {
  claim result.outcome.is_closed() == closes_loop(room, plan)
  claim is_outcome_of(result.outcome, room, plan)

  // The paths that it hands on to be drawn are those of the run that it judged.
  claim identical(result.meeting, room.play(plan))

  meeting = room.play(plan)
  outcome: Outcome = if entry(room, meeting) is some(actual) {
    exit = chute.deliver(actual)
    :delivered(exit, comparison.compare(exit, plan.proposed_exit(), room.tolerance))
  } else if meeting.is_jammed {
    :jammed
  } else {
    centimeters = rounding.rounded_up(room.inlet.distance_to(meeting.younger.end().position))
    if meeting.younger.is_called_off() { :late(centimeters) } else { :missed(centimeters) }
  }

  Trial { meeting, outcome }
}

pub fn Outcome.is_closed(self) -> Bool { self is :delivered(_, gaps) and gaps.agree() }

// Whether the first outcome has strictly less mismatch than the second.
pub table has_less_mismatch(first: Outcome, second: Outcome) -> Bool {
  :delivered(_, a)       | :delivered(_, b)       => a.percent() < b.percent()
  :delivered(_, _)       | _                      => true
  :missed(a) or :late(a) | :missed(b) or :late(b) => a < b
  :missed(_) or :late(_) | :jammed                => true
  _                      | _                      => false
}

// Rule 3's order, best first: deliveries by their mismatch, misses by their width, and then jams.
// A late parcel ranks as a miss of the same distance.
spec fn rank(outcome: Outcome) -> (Int, Int) {
  match outcome {
    :delivered(_, gaps) => (0, gaps.percent())
    :missed(centimeters) | :late(centimeters) => (1, centimeters)
    :jammed => (2, 0)
  }
}

// Ranks are in a strict order, so less mismatch can't lead in a circle.
pub proof fn outcomes_are_ranked(a: Outcome, b: Outcome) {
  claim has_less_mismatch(a, b) == (rank(a) < rank(b))
}

pub proof fn less_mismatch_keeps_a_loop_closed(a: Outcome, b: Outcome) {
  claim if has_less_mismatch(a, b) and b.is_closed() { a.is_closed() }
}

// A parcel that went in still goes in, and the gain is no trick of rounding: every new gap is a
// smaller share of its tolerance than the worst of the old ones was.
pub proof fn less_mismatch_is_really_closer(after: Outcome, before: Outcome) {
  require has_less_mismatch(after, before)

  claim after != :jammed
  claim if before is :delivered(_, was) {
    after is :delivered(_, now) and any worst in [was.position, was.velocity, was.time] {
      every gap in [now.position, now.velocity, now.time] {
        gap.size * worst.allowed < worst.size * gap.allowed
      }
    }
  }

  if before is :delivered(_, was) and after is :delivered(_, now) {
    smaller_percent_is_smaller_share(now, was.position)
    smaller_percent_is_smaller_share(now, was.velocity)
    smaller_percent_is_smaller_share(now, was.time)
  }
}

proof fn smaller_percent_is_smaller_share(gaps: Gaps, other: Gap) {
  claim every gap in [gaps.position, gaps.velocity, gaps.time] {
    if gap.percent() < other.percent() { gap.size * other.allowed < other.size * gap.allowed }
  }
}
