// What happens when a parcel shares the floor with its older self.
import ./floor { Bumper }
import ./motion { Motion }
import ./track { Track, slide }
import ./vector { Vector }

// The distance between the centers of two parcels that touch.
const touching = 2.0 * floor.parcel_radius

// Where the two parcels are at one moment.
pub data Pose { time: F64, younger: Vector, older: Vector }

pub fn Pose.clearance(self) -> F64 { @younger.distance_to(@older) - touching }
pub fn Pose.midpoint(self) -> Vector { (@younger + @older) / 2.0 }

// It's jammed if one parcel arrives on the floor in a place that the other is taking up. Neither
// track is changed then, since there's no saying what would happen.
pub data Meeting { younger: Track, older: Track, bumps: List<Pose> = [], is_jammed: Bool = false }

pub fn meet(younger: Motion, older: Motion, bumpers: [Bumper]) -> Meeting {
  var meeting = Meeting { younger: slide(younger, bumpers), older: slide(older, bumpers) }
  var time = meeting.shared_from()
  if time <= meeting.shared_until() and meeting.pose(time).clearance() < 0.0 {
    meeting.is_jammed = true
    return meeting
  }

  while meeting.next_touch(time) is some(touch) {
    time = touch
    meeting.bump(time, bumpers)
  }

  meeting
}

// The moment at which they're nearest, if they're ever on the floor together.
pub fn Meeting.closest_pass(self) -> Pose? {
  @stretches(@shared_from())
    .map(((from, until)) => {
      relative = @relative_motion(from)
      speed_squared = max(relative.velocity.dot(relative.velocity), 1e-9)
      nearest = from - relative.position.dot(relative.velocity) / speed_squared
      @pose(nearest.clamp(from, until))
    })
    .min_by(pose => pose.clearance())
}

fn Meeting.shared_from(self) -> F64 { max(@younger.start.time, @older.start.time) }
fn Meeting.shared_until(self) -> F64 { min(@younger.end_time, @older.end_time) }

fn Meeting.pose(self, time: F64) -> Pose {
  Pose { time, younger: @younger.at(time).position, older: @older.at(time).position }
}

// The younger parcel's motion, as the older one sees it.
fn Meeting.relative_motion(self, time: F64) -> Motion {
  (younger, older) = (@younger.at(time), @older.at(time))
  Motion {
    time,
    position: younger.position - older.position,
    velocity: younger.velocity - older.velocity,
  }
}

// Cuts the rest of their time together into stretches in which neither parcel turns.
fn Meeting.stretches(self, from: F64) -> List<(F64, F64)> {
  until = @shared_until()
  if from > until { return [] }

  turns = (@younger.turns + @older.turns).map(turn => turn.time)
  times = [from] + turns.filter(time => from < time < until).sorted() + [until]
  List.filled_by(times.size - 1, i => (times[i], times[i + 1]))
}

fn Meeting.next_touch(self, after: F64) -> F64? {
  for (from, until) in @stretches(after) {
    touch = @relative_motion(from).time_to_circle(Vector {}, touching) else continue
    if touch < until { return touch }
  }

  none
}

// A parcel weighs the same as itself, so the two swap their speeds along the line between them.
fn Meeting.bump(edit self, time: F64, bumpers: [Bumper]) {
  relative = @relative_motion(time)
  normal = relative.position.unit()
  swapped = normal * relative.velocity.dot(normal)
  @bumps.push(@pose(time))
  @younger.knock(time, swapped * -1.0, bumpers)
  @older.knock(time, swapped, bumpers)
}
