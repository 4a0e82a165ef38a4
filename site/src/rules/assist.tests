import ./sample { corridor, perfect }

test "an offer reports its own trial run, which has less mismatch" (plan: Plan) {
  offer = suggest(corridor, plan, perfect) else return
  expect offer.outcome == Trial(corridor, offer.plan).outcome
  expect has_less_mismatch(offer.outcome, Trial(corridor, plan).outcome)
}

test "a perfect loop gets no offer" { expect suggest(corridor, perfect, perfect) is none }

test "one dial is turned, if that's enough" {
  offer = suggest(corridor, Plan { ..perfect, speed: 100, exit_speed: 480 }, perfect)
  expect offer?.plan == some(Plan { ..perfect, speed: 100 })
}

test "the clerk finds a loop that it didn't know" {
  hopeless = Plan { ..perfect, aim: 400, speed: 600 }
  var plan = Plan {
    aim: 10,
    speed: 150,
    exit_tick: -10,
    exit_place: 5,
    exit_angle: -5,
    exit_speed: 500,
  }

  for _ in 0..8 { plan = suggest(corridor, plan, hopeless)?.plan else plan }
  expect Trial(corridor, plan).outcome.is_closed()
}
