// The whole path of one parcel across the floor.
import ./floor { Bumper }
import ./motion { Motion }
import ./vector { Vector }

// A run is called off this many seconds after the throw. The latest exit on the dial is due to go
// in at five, and has to have its tolerance beyond that.
pub const closing_second = 6
const closing_time = F64(closing_second)

// Each of the `turns` is a knock, and replaces the motion before it.
pub data Track { start: Motion, turns: List<Motion> = [], end_time: F64 }

// Follows a parcel that has the floor to itself, until it leaves or the run is called off.
pub fn slide(start: Motion, bumpers: [Bumper]) -> Track {
  var turns = List<Motion>()
  loop {
    motion = turns.last() else start
    end_time = min(floor.time_to_edge(motion) else closing_time, closing_time)
    match bumpers.filter_map(bumper => bumper.rebound(motion)).min_by(turn => turn.time) {
      some(turn) if turn.time < end_time => turns.push(turn)
      else => return Track { start, turns, end_time }
    }
  }
}

// Adds `push` to the parcel's velocity at `time`, and works out its path afresh from there.
pub fn Track.knock(edit self, time: F64, push: Vector, bumpers: [Bumper]) {
  before = @at(time)
  rest = slide(Motion { ..before, velocity: before.velocity + push }, bumpers)
  @turns = @turns.filter(turn => turn.time <= time) + [rest.start] + rest.turns
  @end_time = rest.end_time
}

pub fn Track.covers(self, time: F64) -> Bool { @start.time <= time <= @end_time }

pub fn Track.is_called_off(self) -> Bool { @end_time >= closing_time }

pub fn Track.at(self, time: F64) -> Motion {
  (@turns.last_where(turn => turn.time <= time) else @start).at(time)
}

pub fn Track.end(self) -> Motion { @at(@end_time) }

// The corners of the path, from its start until `time`.
pub fn Track.points_until(self, time: F64) -> List<Vector> {
  until = time.clamp(@start.time, @end_time)
  corners = [@start] + @turns.filter(turn => turn.time < until) + [@at(until)]
  corners.map(corner => corner.position)
}

pub fn Track.points(self) -> List<Vector> { @points_until(@end_time) }
