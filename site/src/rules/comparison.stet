// Compares the exit that the player proposed with the one that the chute delivered.
import ./chute { Crossing }

pub type Allowance = Int where it > 0

// These are in millimeters, millimeters a second and ticks.
pub data Tolerance { position: Allowance, velocity: Allowance, time: Allowance }

// How far apart the two exits are in one respect, and how far apart they may be.
pub data Gap { size: Size, allowed: Allowance }

pub fn Gap.is_within(self) -> Bool { @size <= @allowed }

// It's rounded up, so a gap that's too large never shows as 100%.
pub fn Gap.percent(self) -> Int {
  claim (result <= 100) == (@size <= @allowed)
  claim (result - 1) * @allowed < 100 * @size <= result * @allowed

  (100 * @size).ceil_div(@allowed)
}

pub data Gaps { position: Gap, velocity: Gap, time: Gap }

pub fn Gaps.agree(self) -> Bool {
  @position.is_within() and @velocity.is_within() and @time.is_within()
}

// The mismatch is the worst of the three gaps, as a share of its tolerance.
pub fn Gaps.percent(self) -> Int {
  claim (result <= 100) == @agree()
  claim every gap in [@position, @velocity, @time] { gap.percent() <= result }
  claim any gap in [@position, @velocity, @time] { gap.percent() == result }

  max(@position.percent(), max(@velocity.percent(), @time.percent()))
}

// What it means for two exits to agree, with no rounding and no square roots.
pub spec fn agree_within(a: Crossing, b: Crossing, tolerance: Tolerance) -> Bool {
  forward = a.forward - b.forward
  sideways = a.sideways - b.sideways
  -tolerance.position <= a.place - b.place <= tolerance.position
    and forward * forward + sideways * sideways <= tolerance.velocity * tolerance.velocity
    and -tolerance.time <= a.tick - b.tick <= tolerance.time
}

// Each gap is the distance between the two exits in its own respect, beside its own allowance.
pub spec fn are_gaps_between(gaps: Gaps, a: Crossing, b: Crossing, tolerance: Tolerance) -> Bool {
  gaps.position.size == max(a.place - b.place, b.place - a.place)
    and is_length_rounded_up(gaps.velocity.size, a.forward - b.forward, a.sideways - b.sideways)
    and gaps.time.size == max(a.tick - b.tick, b.tick - a.tick)
    and gaps.position.allowed == tolerance.position
    and gaps.velocity.allowed == tolerance.velocity
    and gaps.time.allowed == tolerance.time
}

spec fn is_length_rounded_up(length: Int, x: Int, y: Int) -> Bool {
  square = x * x + y * y
  square <= length * length and (length == 0 or (length - 1) * (length - 1) < square)
}

pub fn compare(delivered: Crossing, proposed: Crossing, tolerance: Tolerance) -> Gaps {
  claim result.agree() == agree_within(delivered, proposed, tolerance)
  claim are_gaps_between(result, delivered, proposed, tolerance)

  Gaps {
    position: Gap { size: (delivered.place - proposed.place).abs(), allowed: tolerance.position },
    velocity: diagonal_gap(
      delivered.forward - proposed.forward,
      delivered.sideways - proposed.sideways,
      tolerance.velocity,
    ),
    time: Gap { size: (delivered.tick - proposed.tick).abs(), allowed: tolerance.time },
  }
}

// The length is rounded up, so that rounding never brings it within what's allowed.
fn diagonal_gap(x: Int, y: Int, allowed: Allowance) -> Gap {
  claim result.is_within() == (x * x + y * y <= allowed * allowed)
  claim is_length_rounded_up(result.size, x, y) and result.allowed == allowed

  square = x * x + y * y
  root = square.isqrt()
  Gap { size: if root * root == square { root } else { root + 1 }, allowed }
}
