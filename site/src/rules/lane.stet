// The path that the thrown parcel would have to finish on, for the proposed exit to come true.
import ./chute
import ./motion { Motion }
import ./plan { Plan }
import ./room { Room }
import ./track { Track }
import ./vector { Vector }

// Sliding looks the same in reverse, so this slides a parcel backward out of the inlet. The times
// on that track count the seconds before `due_time`.
pub type Lane { backward: Track, due_time: F64 }

pub fn Lane.new(room: Room, plan: Plan) -> Lane {
  due = room.inlet.motion(chute.entry_for(plan.proposed_exit()))
  start = Motion { time: 0.0, position: due.position, velocity: due.velocity * -1.0 }
  var backward = track.slide(start, room.bumpers)

  // Any earlier, there's no older self yet to do the knocking.
  backward.end_time = min(backward.end_time, chute.seconds(chute.delay_ticks))
  Lane { backward, due_time: due.time }
}

pub fn Lane.points(self) -> List<Vector> { @backward.points() }

// Where the parcel ought to be at `time`, if the lane reaches that far.
pub fn Lane.position_at(self, time: F64) -> Vector? {
  before = @due_time - time
  if @backward.covers(before) { @backward.at(before).position } else { none }
}
