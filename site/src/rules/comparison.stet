// Compares the exit that the player proposed with the one that the chute delivered.
import ./chute { Crossing }

pub type Allowance = Int where it > 0

// These are in millimeters, millimeters a second and ticks.
pub data Tolerance { position: Allowance, velocity: Allowance, time: Allowance }

// How far apart the two exits are in one respect, and how far apart they may be.
pub data Gap { size: Size, allowed: Allowance }

pub fn Gap.is_within(self) -> Bool { @size <= @allowed }

// It's rounded up, so a gap that's too large never shows as 100%.
pub fn Gap.percent(self) -> Int {
  claim (result <= 100) == (@size <= @allowed)

  (100 * @size).ceil_div(@allowed)
}

pub data Gaps { position: Gap, velocity: Gap, time: Gap }

pub fn Gaps.agree(self) -> Bool {
  @position.is_within() and @velocity.is_within() and @time.is_within()
}

// The mismatch is the worst of the three gaps, as a share of its tolerance.
pub fn Gaps.percent(self) -> Int {
  claim (result <= 100) == @agree()

  max(@position.percent(), max(@velocity.percent(), @time.percent()))
}

// What it means for two exits to agree, with no rounding and no square roots.
pub spec fn agree_within(a: Crossing, b: Crossing, tolerance: Tolerance) -> Bool {
  forward = a.forward - b.forward
  sideways = a.sideways - b.sideways
  -tolerance.position <= a.place - b.place <= tolerance.position
    and forward * forward + sideways * sideways <= tolerance.velocity * tolerance.velocity
    and -tolerance.time <= a.tick - b.tick <= tolerance.time
}

pub fn compare(delivered: Crossing, proposed: Crossing, tolerance: Tolerance) -> Gaps {
  claim result.agree() == agree_within(delivered, proposed, tolerance)

  Gaps {
    position: Gap { size: (delivered.place - proposed.place).abs(), allowed: tolerance.position },
    velocity: diagonal_gap(
      delivered.forward - proposed.forward,
      delivered.sideways - proposed.sideways,
      tolerance.velocity,
    ),
    time: Gap { size: (delivered.tick - proposed.tick).abs(), allowed: tolerance.time },
  }
}

// The length is rounded up, so that rounding never brings it within what's allowed.
fn diagonal_gap(x: Int, y: Int, allowed: Allowance) -> Gap {
  claim result.is_within() == (x * x + y * y <= allowed * allowed)

  square = x * x + y * y
  root = square.isqrt()
  Gap { size: if root * root == square { root } else { root + 1 }, allowed }
}
