// Checks what the proofs start from, on every side of the floor and in every round. The answers
// come from a table of the four sides, and from none of the chute's own arithmetic.
import ./chute { Crossing }
import ./floor { Side }
import ./meeting { Meeting }
import ./motion { Motion }
import ./plan { Dial, Plan }
import ./room { Room }
import ./rounds { Round }
import ./sample { corridor, perfect }
import ./track
import ./trial { Trial }
import ./vector { Vector }

// A step on the screen as (ahead, to the right), for a parcel that's leaving by this side.
table as_leaving(side: Side, step: Vector) -> (F64, F64) {
  :top    | _ => (-step.y, step.x)
  :right  | _ => (step.x, step.y)
  :bottom | _ => (step.y, -step.x)
  :left   | _ => (-step.x, -step.y)
}

fn as_arriving(side: Side, step: Vector) -> (F64, F64) { as_leaving(side, step * -1.0) }

table edge_point(side: Side, along: F64) -> Vector {
  :top    | _ => Vector(along, 0.0)
  :right  | _ => Vector(900.0, along)
  :bottom | _ => Vector(along, 540.0)
  :left   | _ => Vector(0.0, along)
}

fn is_nearest(reading: Int, exact: F64) -> Bool { (F64(reading) - exact).abs() <= 0.500001 }

// What a mouth at 200 makes of a parcel that crosses its side of the floor after 1.236 s.
fn entry_at(side: Side, along: F64, velocity: Vector) -> Crossing? {
  start = Motion { time: 1.136, position: edge_point(side, along) - velocity * 0.1, velocity }
  path = track.slide(start, [])
  room = Room { ..corridor, inlet: chute.inlet(side, 200.0) }
  trial.entry(room, Meeting { younger: path, older: path })
}

// This is 300.06 cm/s out of the floor, and 50.04 cm/s toward a greater x or y.
table outward(side: Side) -> Vector {
  :top    => Vector(50.04, -300.06)
  :right  => Vector(300.06, 50.04)
  :bottom => Vector(50.04, 300.06)
  :left   => Vector(-300.06, 50.04)
}

test "each side reads an entry to the nearest unit, with the parcel's right as positive" {
  (side, sign) = each((Side.top, 1), (Side.right, 1), (Side.bottom, -1), (Side.left, -1))
  expect entry_at(side, 220.06, outward(side))
    == some(Crossing { tick: 124, place: sign * 201, forward: 3001, sideways: sign * 500 })
}

test "on each side, a parcel goes in just inside either end of the mouth, and not just outside" {
  side = each(Side.all)
  (along, goes_in) = each((109.999, false), (110.001, true), (289.999, true), (290.001, false))
  expect (entry_at(side, along, outward(side)) is not none) == goes_in
}

test "a parcel that's a hair short of the mouth at closing time hasn't gone in" {
  side = each(Side.all)
  (time, goes_in) = each((5.99999, true), (6.00001, false))
  crossing = Motion { time, position: edge_point(side, 200.0), velocity: outward(side) }
  path = track.slide(crossing.at(5.9), [])
  room = Room { ..corridor, inlet: chute.inlet(side, 200.0) }
  expect (trial.entry(room, Meeting { younger: path, older: path }) is not none) == goes_in
}

test "every angle and speed on the dials is proposed to the nearest millimeter a second" {
  set_time_limit(2m)
  for exit_angle in -700..=700 {
    radians = F64(exit_angle) * 3.141592653589793 / 1800.0
    for exit_speed in 60..=600 {
      exit = Plan { ..perfect, exit_angle, exit_speed }.proposed_exit()
      expect is_nearest(exit.forward, 10.0 * F64(exit_speed) * radians.cos())
      expect is_nearest(exit.sideways, 10.0 * F64(exit_speed) * radians.sin())
    }
  }
}

test "in each round, the older self sets off just as it was proposed to" (plan: Plan) {
  for round in Round.all {
    room = round.puzzle.room
    (start, proposed) = (room.play(plan).older.start, plan.proposed_exit())
    (depth, place) = as_arriving(room.outlet.side, start.position - room.outlet.center)
    (forward, sideways) = as_arriving(room.outlet.side, start.velocity * 10.0)
    expect start.time == F64(plan.exit_tick) / 100.0
    expect depth == 0.0 and place == F64(plan.exit_place)
    expect forward.is_near(F64(proposed.forward), 1e-6)
    expect sideways.is_near(F64(proposed.sideways), 1e-6)
  }
}

test "in each round, the parcel is thrown from the counter as its dials say" (plan: Plan) {
  for round in Round.all {
    room = round.puzzle.room
    start = room.play(plan).younger.start
    radians = room.facing.y.atan2(room.facing.x) + F64(plan.aim) * 3.141592653589793 / 1800.0
    expect start.time == 0.0 and start.position == room.counter
    expect start.velocity.x.is_near(F64(plan.speed) * radians.cos(), 1e-6)
    expect start.velocity.y.is_near(F64(plan.speed) * radians.sin(), 1e-6)
  }
}

test "each round's mouths lie wholly on their own sides of the floor" {
  room = each(Round.all).puzzle.room
  for mouth in [room.inlet, room.outlet] {
    is_level = mouth.side is :top | :bottom
    (along, length) = if is_level { (mouth.center.x, 900.0) } else { (mouth.center.y, 540.0) }
    expect mouth.center == edge_point(mouth.side, along) and 90.0 <= along <= length - 90.0
  }
}

// Whether the parcels overlap at the moment that the second of them arrives.
fn lands_on_other(room: Room, plan: Plan) -> Bool {
  time = max(0.0, F64(plan.exit_tick) / 100.0)
  paths = [room.throw(plan), room.exit(plan)].map(start => track.slide(start, room.bumpers))
  apart = paths[0].at(time).position - paths[1].at(time).position
  paths.all(path => time <= path.end_time) and apart.x.hypot(apart.y) < 60.0
}

fn check_outcome(room: Room, plan: Plan) {
  (outcome, end) = (Trial(room, plan).outcome, room.play(plan).younger.end())
  (depth, place) = as_leaving(room.inlet.side, end.position - room.inlet.center)
  (forward, sideways) = as_leaving(room.inlet.side, end.velocity * 10.0)
  width = depth.hypot(max(0.0, place.abs() - 90.0))

  expect (outcome == :jammed) == lands_on_other(room, plan)
  match outcome {
    :delivered(exit, _) => {
      expect width <= 1e-6
      expect is_nearest(exit.tick, 100.0 * (end.time - 2.0))
      expect is_nearest(exit.place, 10.0 * place)
      expect is_nearest(exit.forward, forward) and is_nearest(exit.sideways, sideways)
    }
    // A miss is rounded up, unless it's whole but for the arithmetic's own error.
    :missed(centimeters) | :late(centimeters) => {
      expect width > 1e-6 and is_nearest(centimeters, width + 0.5)
      if width.is_near(width.round(), 1e-10) { expect F64(centimeters) == width.round() }
    }
    :jammed => {}
  }
}

test "in each round, an outcome says where the parcel really ended up" (plan: Plan) {
  for round in Round.all { check_outcome(round.puzzle.room, plan) }
}

// A random plan seldom goes in, but these sweep the parcel across the mouth.
test "an outcome is true at every setting of each dial, around each round's loop" {
  set_time_limit(2m)
  puzzle = each(Round.all).puzzle
  for dial in Dial.all {
    for setting in dial.low..=dial.high {
      check_outcome(puzzle.room, puzzle.known_loop.turned(dial, setting))
    }
  }
}
