const tolerance = Tolerance { position: 200, velocity: 500, time: 10 }
const proposed = Crossing { tick: 50, place: -100, forward: 3000, sideways: 400 }

fn gaps(delivered: Crossing) -> Gaps { compare(delivered, proposed, tolerance) }

test "gaps that are exactly as large as the tolerance agree" {
  edge = gaps(Crossing { tick: 40, place: 100, forward: 3300, sideways: 0 })
  expect (edge.position.size, edge.velocity.size, edge.time.size) == (200, 500, 10)
  expect edge.agree() and edge.percent() == 100
}

test "one step further in any one respect doesn't" {
  expect gaps(Crossing { ..proposed, place: -301 }).percent() == 101
  expect gaps(Crossing { ..proposed, tick: 61 }).percent() == 110
  expect gaps(Crossing { ..proposed, forward: 3500, sideways: 401 }).percent() == 101
}

test "the same speed in another direction is another velocity" {
  expect gaps(Crossing { ..proposed, sideways: -400 }).velocity.size == 800
}

expect gaps(proposed).percent() == 0

test "the mismatch is the largest share of a tolerance, whichever gap that is" {
  // These gaps are 10%, 20% and 30% of what's allowed.
  near = Crossing { tick: 53, place: -80, forward: 3060, sideways: 480 }
  expect gaps(near).percent() == 30
  expect gaps(Crossing { ..near, place: -180 }).percent() == 40
  expect gaps(Crossing { ..near, forward: 2850, sideways: 600 }).percent() == 50
}
