expect deliver(Crossing { tick: 150, place: 1, forward: 2, sideways: 3 })
  == Crossing { tick: -50, place: 1, forward: 2, sideways: 3 }

test "a parcel that goes in by the top comes out of the left wall turned a quarter" {
  going_in = Motion { time: 2.504, position: Vector(420.0, 0.0), velocity: Vector(50.0, -300.0) }
  entry = inlet(:top, 400.0).measure(going_in)
  expect entry == Crossing { tick: 250, place: 200, forward: 3000, sideways: 500 }
  expect outlet(:left, 100.0).motion(deliver(entry))
    == Motion { time: 0.5, position: Vector(0.0, 120.0), velocity: Vector(300.0, 50.0) }
}

test "a mouth reads back what it let out" (side: Side, tick: i16, place: i8, speeds: (i16, i16)) {
  crossing = Crossing { tick, place, forward: speeds.0, sideways: speeds.1 }
  mouth = outlet(side, 200.0)
  expect mouth.measure(mouth.motion(crossing)) == crossing
}

test "a miss is measured from the nearer end of the mouth" {
  mouth = inlet(:right, 200.0)
  expect mouth.distance_to(Vector(900.0, 289.0)) == 0.0
  expect mouth.distance_to(Vector(900.0, 100.0)) == 10.0
  expect mouth.distance_to(Vector(870.0, 330.0)) == 50.0
}
