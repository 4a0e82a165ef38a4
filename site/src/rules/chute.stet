// The chute, which has a mouth that takes parcels in and one that lets them out in the past.
import ./floor { Side }
import ./motion { Motion }
import ./rounding { nearest }
import ./vector { Vector }

pub const ticks_per_second = 100
pub const delay_ticks = 200

// A parcel goes in if its center passes within this many centimeters of the middle of the mouth.
pub const half_width = 90.0

// A parcel as it passes through a mouth. It's all in whole numbers, so that comparing two is exact.
// `place` is millimeters to the parcel's right of the middle, and speeds are millimeters a second.
pub data Crossing { tick: Int, place: Int, forward: Int, sideways: Int }

// What comes out of the chute, given what went in.
pub fn deliver(entry: Crossing) -> Crossing {
  // It's always exactly two seconds earlier, and nothing else about it has changed.
  claim entry.tick - result.tick == 2 * ticks_per_second
  claim Crossing { ..result, tick: entry.tick } == entry

  Crossing { ..entry, tick: entry.tick - delay_ticks }
}

// What would have to go in, for this to come out.
pub fn entry_for(exit: Crossing) -> Crossing {
  claim deliver(result) == exit

  Crossing { ..exit, tick: exit.tick + delay_ticks }
}

pub fn seconds(ticks: Int) -> F64 { F64(ticks) / F64(ticks_per_second) }
pub fn nearest_tick(time: F64) -> Int { nearest(time * F64(ticks_per_second)) }

// An opening in one side of the floor. Parcels pass through it in the direction `forward`.
pub data Mouth { side: Side, center: Vector, forward: Vector }

// `at` is the mouth's x on the top or the bottom, and its y on the left or the right.
pub fn outlet(side: Side, at: F64) -> Mouth {
  center = match side {
    :top | :bottom => Vector(at, side.corner.y)
    :left | :right => Vector(side.corner.x, at)
  }

  Mouth { side, center, forward: side.inward }
}

pub fn inlet(side: Side, at: F64) -> Mouth {
  Mouth { ..outlet(side, at), forward: side.inward * -1.0 }
}

pub fn Mouth.point(self, centimeters: F64) -> Vector { @center + @forward.right() * centimeters }

// How many centimeters to the right of the middle a point is.
pub fn Mouth.place_of(self, position: Vector) -> F64 { (position - @center).dot(@forward.right()) }

pub fn Mouth.distance_to(self, position: Vector) -> F64 {
  position.distance_to(@point(@place_of(position).clamp(-half_width, half_width)))
}

pub fn Mouth.holds(self, position: Vector) -> Bool { @distance_to(position) <= 1e-6 }

// Reads a parcel that's in this mouth, to the nearest tick and millimeter.
pub fn Mouth.measure(self, motion: Motion) -> Crossing {
  Crossing {
    tick: nearest_tick(motion.time),
    place: millimeters(@place_of(motion.position)),
    forward: millimeters(motion.velocity.dot(@forward)),
    sideways: millimeters(motion.velocity.dot(@forward.right())),
  }
}

pub fn Mouth.motion(self, crossing: Crossing) -> Motion {
  velocity = @forward * F64(crossing.forward) + @forward.right() * F64(crossing.sideways)
  Motion {
    time: seconds(crossing.tick),
    position: @point(F64(crossing.place) / 10.0),
    velocity: velocity / 10.0,
  }
}

pub fn millimeters(centimeters: F64) -> Int { nearest(centimeters * 10.0) }
