import ./plan { Plan }
import ./sample { corridor, perfect }

fn clock(plan: Plan, elapsed: F64) -> F64? {
  frame_at(Trial(corridor, plan), elapsed).map(frame => frame.time.round_to(2))
}

test "the clock runs up to the entry, and then back by two seconds" {
  expect clock(perfect, 0.0) == some(-0.4)
  expect clock(perfect, 2.4) == some(2.0)
  expect clock(perfect, 3.15) == some(1.0)
  expect clock(perfect, 3.89) == some(0.0)
  expect clock(perfect, 3.91) is none
}

test "an older self that comes out before the throw is seen coming out" {
  expect clock(Plan { ..perfect, exit_tick: -100 }, 0.0) == some(-1.4)
}

test "a miss ends as the parcel leaves the floor" {
  // It covers the 270 cm to the bottom edge at 386 cm/s, in 0.7 s.
  miss = Plan { ..perfect, aim: 400, speed: 600 }
  expect clock(miss, 1.09) == some(0.69) and clock(miss, 1.11) is none
}
