// The sorting floor, and the bumpers that stand on it. Lengths are in centimeters.
import ./motion { Motion }
import ./vector { Vector }

pub const width = 900.0
pub const height = 540.0
pub const parcel_radius = 30.0

// The sides are in clockwise order, and each begins at its `corner`.
pub table Side | corner: Vector        | inward: Vector {
  top          | Vector(0.0, 0.0)      | Vector(0.0, 1.0)
  right        | Vector(width, 0.0)    | Vector(-1.0, 0.0)
  bottom       | Vector(width, height) | Vector(0.0, -1.0)
  left         | Vector(0.0, height)   | Vector(1.0, 0.0)
}

// A parcel leaves the floor when its center passes an edge.
pub fn time_to_edge(motion: Motion) -> F64? {
  Side.all.filter_map(side => motion.time_to_line(side.corner, side.inward)).min()
}

// A rubber rail with round ends. One whose ends are in the same place is a pillar.
pub data Bumper { from: Vector, to: Vector, radius: F64 = 10.0 }

pub fn Bumper.nearest_point(self, position: Vector) -> Vector {
  along = (@to - @from).unit()
  @from + along * (position - @from).dot(along).clamp(0.0, @from.distance_to(@to))
}

// How a parcel slides away from this bumper, if it hits it.
pub fn Bumper.rebound(self, motion: Motion) -> Motion? {
  reach = @radius + parcel_radius
  times = [
    motion.time_to_circle(@from, reach),
    motion.time_to_circle(@to, reach),
    @time_to_flank(motion, reach),
  ]

  hit = motion.at(try times.filter_map(time => time).min())
  normal = (hit.position - @nearest_point(hit.position)).unit()
  Motion { ..hit, velocity: hit.velocity - normal * (2.0 * hit.velocity.dot(normal)) }
}

fn Bumper.time_to_flank(self, motion: Motion, reach: F64) -> F64? {
  along = (@to - @from).unit()
  normal = along.right() * (motion.position - @from).dot(along.right()).sign()
  time = try motion.time_to_line(@from + normal * reach, normal)
  distance = (motion.at(time).position - @from).dot(along)
  if 0.0 <= distance <= @from.distance_to(@to) { time } else { none }
}
