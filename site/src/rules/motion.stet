// The floor is waxed, so between one knock and the next a parcel keeps its velocity. That lets the
// time of each knock be solved for, where small steps could jump over a glancing one.
import ./vector { Vector }

// Anything that closes in more slowly than this is only grazing. Without such a floor, rounding
// could make a parcel bounce again off the thing that it has just left.
const slowest_approach = 1e-6

// A straight slide that passes `position` at `time`, which is in seconds after the throw.
pub data Motion { time: F64, position: Vector, velocity: Vector }

pub fn Motion.at(self, time: F64) -> Motion {
  Motion { time, position: @position + @velocity * (time - @time), velocity: @velocity }
}

// When it comes within `reach` of a point, if it's heading that way.
pub fn Motion.time_to_circle(self, center: Vector, reach: F64) -> F64? {
  offset = center - @position
  approach = offset.dot(@velocity)
  if approach <= slowest_approach { return none }

  speed_squared = @velocity.dot(@velocity)
  discriminant = approach * approach - speed_squared * (offset.dot(offset) - reach * reach)
  if discriminant <= 0.0 { return none }
  @time + max(0.0, (approach - discriminant.sqrt()) / speed_squared)
}

// When it reaches a line from the side that `normal` points to, if it's heading that way.
pub fn Motion.time_to_line(self, point: Vector, normal: Vector) -> F64? {
  approach = -@velocity.dot(normal)
  if approach <= slowest_approach { return none }
  @time + max(0.0, (@position - point).dot(normal) / approach)
}
