const tolerance = Tolerance { position: 200, velocity: 500, time: 10 }
const proposed = Crossing { tick: 50, place: -100, forward: 3000, sideways: 400 }

fn gaps(delivered: Crossing) -> Gaps { compare(delivered, proposed, tolerance) }

test "gaps that are exactly as large as the tolerance agree" {
  edge = gaps(Crossing { tick: 40, place: 100, forward: 3300, sideways: 0 })
  expect (edge.position.size, edge.velocity.size, edge.time.size) == (200, 500, 10)
  expect edge.agree() and edge.percent() == 100
}

test "one step further in any one respect doesn't" {
  expect gaps(Crossing { ..proposed, place: -301 }).percent() == 101
  expect gaps(Crossing { ..proposed, tick: 61 }).percent() == 110
  expect gaps(Crossing { ..proposed, forward: 3500, sideways: 401 }).percent() == 101
}

test "the same speed in another direction is another velocity" {
  expect gaps(Crossing { ..proposed, sideways: -400 }).velocity.size == 800
}

expect gaps(proposed).percent() == 0
