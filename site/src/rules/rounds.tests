import ./assist
import ./chute { Crossing }
import ./meeting { Meeting }
import ./motion { Motion }
import ./plan { Dial }
import ./track
import ./trial { Trial }

test "each round begins open, and has a loop that closes with room to spare" {
  puzzle = each(Round.all).puzzle
  expect not Trial(puzzle.room, puzzle.first_plan).outcome.is_closed()
  expect Trial(puzzle.room, puzzle.known_loop).outcome is :delivered(_, gaps)
    and gaps.percent() <= 25
}

// A slower throw follows the same path, so it's enough to try the fastest.
test "no throw reaches the chute without a knock from its older self" {
  puzzle = each(Round.all).puzzle
  for aim in -400..=400 {
    throw = puzzle.room.throw(Plan { ..puzzle.first_plan, aim, speed: 600 })
    end = track.slide(throw, puzzle.room.bumpers).end()
    expect puzzle.room.inlet.distance_to(end.position) > 0.1
  }
}

test "taking the clerk's advice closes the loop from anywhere" (round: Round, start: Plan) {
  set_time_limit(2m)
  room = round.puzzle.room
  var plan = start
  for _ in 0..40 {
    if Trial(room, plan).outcome.is_closed() { break }
    plan = assist.suggest(room, plan, round.puzzle.known_loop)?.plan else panic("it gave up")
  }

  expect Trial(room, plan).outcome.is_closed()
}

test "the clerk's first offer doesn't give away the loop that it knows" {
  puzzle = each(Round.all).puzzle
  offer = assist.suggest(puzzle.room, puzzle.first_plan, puzzle.known_loop)
  expect offer is some(first) and first.plan != puzzle.known_loop
}

test "the first three rounds can be won with just the dials that their hints name" {
  lessons: List<(Round, List<Dial>)> = [
    (:front_counter, [:exit_tick]),
    (:express_lane, [:aim, :speed]),
    (:return_to_sender, [:exit_angle, :exit_speed]),
  ]

  for (round, dials) in lessons {
    var plan = round.puzzle.first_plan
    for dial in dials { plan = plan.turned(dial, round.puzzle.known_loop.get(dial)) }
    expect Trial(round.puzzle.room, plan).outcome.is_closed()
  }
}

test "a run lasts long enough to read any entry that's in time for an exit on the dial" {
  room = each(Round.all).puzzle.room
  allowed = room.tolerance.time
  for tick in (Dial.exit_tick.low - allowed)..=(Dial.exit_tick.high + allowed) {
    due = chute.entry_for(Crossing { tick, place: 0, forward: 1000, sideways: 0 })

    // This is as late as a parcel can be, and still be read as that tick.
    arrival = Motion { ..room.inlet.motion(due), time: chute.seconds(due.tick) + 0.0049 }
    path = track.slide(arrival.at(arrival.time - 0.1), room.bumpers)
    expect trial.entry(room, Meeting { younger: path, older: path }) == some(due)
  }
}
