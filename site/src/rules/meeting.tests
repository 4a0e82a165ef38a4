fn moving(x: F64, y: F64, across: F64, down: F64, time: F64 = 0.0) -> Motion {
  Motion { time, position: Vector(x, y), velocity: Vector(across, down) }
}

fn is_near(a: Vector, b: Vector) -> Bool { a.distance_to(b) < 1e-6 }

test "parcels that meet head on swap their velocities" {
  meeting = meet(moving(100.0, 100.0, 300.0, 0.0), moving(560.0, 100.0, -100.0, 0.0), [])
  expect meeting.bumps
    == [Pose { time: 1.0, younger: Vector(400.0, 100.0), older: Vector(460.0, 100.0) }]
  expect is_near(meeting.younger.end().velocity, Vector(-100.0, 0.0))
  expect is_near(meeting.older.end().velocity, Vector(300.0, 0.0))
}

test "a glancing blow passes on only the speed along the line between them" {
  // When they touch, their centers are 48 across and 36 down from each other.
  meeting = meet(moving(100.0, 100.0, 250.0, 0.0), moving(398.0, 136.0, 0.0, 0.0), [])
  expect is_near(meeting.older.end().velocity, Vector(160.0, 120.0))
  expect is_near(meeting.younger.end().velocity, Vector(90.0, -120.0))
}

test "a near miss is measured" {
  meeting = meet(moving(100.0, 100.0, 200.0, 0.0), moving(700.0, 185.0, -100.0, 0.0), [])
  expect meeting.bumps.is_empty()
  expect meeting.closest_pass().map(pose => (pose.time, pose.clearance())) == some((2.0, 25.0))
}

test "a parcel can't be hit before it arrives, or after it has left" {
  younger = moving(100.0, 100.0, 400.0, 0.0)
  expect meet(younger, moving(300.0, 100.0, 0.0, 10.0, time: 1.0), []).bumps.is_empty()

  long_gone = meet(younger, moving(890.0, 100.0, 10.0, 0.0, time: -1.5), [])
  expect long_gone.bumps.is_empty() and long_gone.closest_pass() is none
}

test "arriving on top of the other parcel is a jam" {
  younger = moving(100.0, 100.0, 200.0, 0.0)
  expect meet(younger, moving(300.0, 159.0, 0.0, 50.0, time: 1.0), []).is_jammed
  expect not meet(younger, moving(300.0, 161.0, 0.0, 50.0, time: 1.0), []).is_jammed
  expect meet(younger, moving(100.0, 0.0, 0.0, 100.0, time: -1.0), []).is_jammed
}

test "a parcel that comes back off a rail bumps the other a second time" {
  rail = Bumper { from: Vector(540.0, 0.0), to: Vector(540.0, 200.0) }
  meeting = meet(moving(140.0, 100.0, 200.0, 0.0), moving(400.0, 100.0, 0.0, 0.0), [rail])
  expect meeting.bumps.map(bump => bump.time) == [1.0, 2.0]
}

test "energy is kept, and the parcels never overlap" (aim: i8, answer: i8, speed: u8, delay: i8) {
  bumpers = [
    Bumper { from: Vector(200.0, 170.0), to: Vector(700.0, 190.0) },
    Bumper { from: Vector(450.0, 380.0), to: Vector(450.0, 380.0), radius: 30.0 },
  ]

  younger = moving(250.0, 270.0, 300.0, F64(aim))
  older = moving(650.0, 270.0, -F64(speed), F64(answer), time: F64(delay) / 200.0)
  meeting = meet(younger, older, bumpers)
  after = energy(meeting.younger.end()) + energy(meeting.older.end())
  expect after.is_near(energy(younger) + energy(older), 1e-3)

  for tick in 0..=600 {
    time = F64(tick) / 100.0
    if meeting.younger.covers(time) and meeting.older.covers(time) {
      expect meeting.pose(time).clearance() > -1e-6
    }
  }
}

fn energy(motion: Motion) -> F64 { motion.velocity.dot(motion.velocity) }
