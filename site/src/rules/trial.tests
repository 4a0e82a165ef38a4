import ./rounds { Round }
import ./sample { corridor, perfect }
import ./vector { Vector }

fn outcome_of(plan: Plan) -> Outcome { Trial(corridor, plan).outcome }

test "a loop that was worked out on paper closes exactly" {
  :delivered(exit, gaps) = outcome_of(perfect) else panic("it missed")
  expect exit == Crossing { tick: 0, place: 0, forward: 4200, sideways: 0 }
  expect gaps.percent() == 0
}

test "an older self that's too fast gets the parcel there too soon" {
  // Between them they cover 840 cm, which takes 1.95 s at 430 cm/s and 1.94 s at 433.
  expect outcome_of(Plan { ..perfect, exit_speed: 430 }).is_closed()
  :delivered(exit, gaps) = outcome_of(Plan { ..perfect, exit_speed: 433 }) else panic("it missed")
  expect exit.tick == -6 and gaps.percent() == 120 and not gaps.agree()
}

test "a parcel that leaves the floor beside the mouth has missed" {
  // At 10 degrees it drifts 95.2 cm in 540, and at 9.4 degrees it drifts 89.4.
  expect outcome_of(Plan { ..perfect, aim: 100, speed: 600 }) == :missed(6)
  expect outcome_of(Plan { ..perfect, aim: 94, speed: 600 }) is :delivered(_, _)
}

test "a parcel that's still on its way at closing time is late" {
  expect outcome_of(Plan { ..perfect, speed: 80, exit_speed: 60 }) == :late(60)
}

test "a jam is never a delivery, though the parcel was heading for the chute" {
  room = Room { ..corridor, counter: Vector(50.0, 270.0) }
  expect Trial(room, Plan { ..perfect, speed: 420 }).outcome == :jammed
}

test "any delivery beats any miss, and any miss beats a jam" {
  wild = outcome_of(Plan { ..perfect, exit_speed: 600 })
  ranked: List<Outcome> = [outcome_of(perfect), wild, :missed(1), :missed(2), :jammed]
  for i, first in ranked {
    for j, second in ranked { expect has_less_mismatch(first, second) == (i < j) }
  }
}

test "a late parcel ranks just as a miss of the same distance does" {
  others: List<Outcome> = [
    outcome_of(perfect),
    :missed(4),
    :missed(5),
    :missed(6),
    :late(4),
    :late(5),
    :late(6),
    :jammed,
  ]
  for other in others {
    expect has_less_mismatch(:late(5), other) == has_less_mismatch(:missed(5), other)
    expect has_less_mismatch(other, :late(5)) == has_less_mismatch(other, :missed(5))
  }
}

test "a parcel that drops off just before closing time beats a late one that's farther away" {
  room = Round.front_counter.puzzle.room
  late = Trial(room, Plan(120, 60, -200, 21, 11, 382))
  wide = Trial(room, Plan(120, 60, 300, 21, 11, 382))
  expect late.outcome == :late(349) and wide.outcome == :missed(172)
  expect chute.nearest_tick(wide.meeting.younger.end_time) == 594
  expect has_less_mismatch(wide.outcome, late.outcome)
}

test "a jam is still a jam, though the parcel would be sliding at closing time" {
  run = Trial(Room { ..corridor, counter: Vector(50.0, 270.0) }, Plan { ..perfect, speed: 60 })
  expect run.meeting.younger.is_called_off() and run.outcome == :jammed
}
