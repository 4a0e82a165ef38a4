import ./rounds { Round }
import ./sample { corridor, perfect }

test "an offer reports its own trial run, which has less mismatch" (plan: Plan) {
  offer = suggest(corridor, plan, perfect) else return
  expect offer.outcome == Trial(corridor, offer.plan).outcome
  expect has_less_mismatch(offer.outcome, Trial(corridor, plan).outcome)
}

test "a perfect loop gets no offer" { expect suggest(corridor, perfect, perfect) is none }

test "one dial is turned, if that's enough" {
  offer = suggest(corridor, Plan { ..perfect, speed: 100, exit_speed: 480 }, perfect)
  expect offer?.plan == some(Plan { ..perfect, speed: 100 })
}

test "the clerk finds a loop that it didn't know" {
  hopeless = Plan { ..perfect, aim: 400, speed: 600 }
  var plan = Plan {
    aim: 10,
    speed: 150,
    exit_tick: -10,
    exit_place: 5,
    exit_angle: -5,
    exit_speed: 500,
  }

  for _ in 0..8 { plan = suggest(corridor, plan, hopeless)?.plan else plan }
  expect Trial(corridor, plan).outcome.is_closed()
}

// These were recorded before there were pins or round figures. Each is how many offers the clerk
// made from a round's first plan, and where they led.
test "with no pins, the clerk's advice before rounding is what it always was" {
  ends = [
    (2, Plan(120, 404, -28, 21, 11, 382)),
    (4, Plan(-248, 242, 27, -42, -140, 432)),
    (8, Plan(79, 159, 152, 42, -168, 439)),
    (10, Plan(40, 305, -63, -11, 0, 499)),
    (10, Plan(211, 260, 94, -50, 268, 423)),
    (4, Plan(-298, 150, 45, 8, -10, 476)),
    (6, Plan(306, 435, 66, 13, 116, 400)),
  ]

  for i, round in Round.all {
    var plan = round.puzzle.first_plan, offers = 0
    while fine_advice(round.puzzle.room, plan, round.puzzle.known_loop, no_pins) is some(offer) {
      plan = offer.plan
      offers += 1
    }

    expect (offers, plan) == ends[i]
  }
}

test "an offer moves no pinned dial, and still has less mismatch" (
  round: Round,
  plan: Plan,
  pins: Pins,
) {
  room = round.puzzle.room
  offer = suggest(room, plan, round.puzzle.known_loop, pins) else return
  expect has_less_mismatch(Trial(room, offer.plan).outcome, Trial(room, plan).outcome)
  expect Dial.all.all(dial => not pins.has(dial) or offer.plan.get(dial) == plan.get(dial))
}

fn all_but(unpinned: [Dial]) -> Pins {
  var pins = no_pins
  for dial in Dial.all.filter(dial => not unpinned.has(dial)) { pins = pins.toggled(dial) }
  pins
}

test "no setting of a lone dial beats the unrounded advice, or ties with it and is nearer" (
  round: Round,
  plan: Plan,
  dial: Dial,
) {
  room = round.puzzle.room
  chosen = fine_advice(room, plan, round.puzzle.known_loop, all_but([dial]))?.plan else plan
  best = Trial(room, chosen).outcome
  for setting in dial.low..=dial.high {
    other = Trial(room, plan.turned(dial, setting)).outcome
    expect not has_less_mismatch(other, best)
    if (setting - plan.get(dial)).abs() < (chosen.get(dial) - plan.get(dial)).abs() {
      expect has_less_mismatch(best, other)
    }
  }
}

test "the clerk closes the loop around whichever dials are pinned at the right settings" (
  round: Round,
  pins: Pins,
) {
  puzzle = round.puzzle
  var plan = pins.limit(puzzle.known_loop, puzzle.first_plan)
  while not Trial(puzzle.room, plan).outcome.is_closed() {
    plan = suggest(puzzle.room, plan, puzzle.known_loop, pins)?.plan else panic("it gave up")
  }
}

// Tries every round figure on each dial that changes. Of two that tie, the larger in size wins.
fn slowly_rounded(plan: Plan, advised: Plan) -> Plan {
  var rounded = plan
  for dial in Dial.all.filter(dial => advised.get(dial) != plan.get(dial)) {
    spacing = if dial is :aim | :exit_angle { 10 } else { 5 }
    nearest = List
      .filled_by(dial.high - dial.low + 1, step => dial.low + step)
      .filter(figure => figure % spacing == 0)
      .min_by(figure => ((figure - advised.get(dial)).abs(), -figure.abs()))
    rounded = rounded.turned(dial, nearest else panic("there are no figures"))
  }

  rounded
}

test "the offer is the rounded advice if that helps, and otherwise the advice as it was" (
  round: Round,
  plan: Plan,
  pins: Pins,
) {
  (room, known_loop) = (round.puzzle.room, round.puzzle.known_loop)
  expected = fine_advice(room, plan, known_loop, pins).map(fine => {
    rounded = slowly_rounded(plan, fine.plan)
    helps = has_less_mismatch(Trial(room, rounded).outcome, Trial(room, plan).outcome)
    if helps { rounded } else { fine.plan }
  })

  expect suggest(room, plan, known_loop, pins)?.plan == expected
}

test "advice isn't rounded if that would lose its gain" {
  (round, plan, advised) = each(
    // Rounded, it would be the plan itself,
    (Round.pillar_box, Plan(-300, 150, 45, 10, -10, 475), Plan(-300, 150, 45, 8, -10, 475)),
    // or another plan with the same 294%,
    (Round.dead_letters, Plan(237, 465, 54, 11, 175, 396), Plan(282, 465, 54, 11, 175, 396)),
    // or take 460% to 480%,
    (Round.front_counter, Plan(163, 380, 87, -20, -40, 137), Plan(162, 377, 83, -20, -17, 158)),
    // or miss the chute,
    (Round.dead_letters, Plan(290, 300, 0, 0, 0, 300), Plan(290, 308, 0, 0, 0, 300)),
    // or jam.
    (Round.express_lane, Plan(75, 549, -148, -60, 198, 550), Plan(75, 549, -78, -60, 198, 550)),
  )

  room = round.puzzle.room
  rounded = Trial(room, slowly_rounded(plan, advised)).outcome
  expect not has_less_mismatch(rounded, Trial(room, plan).outcome)
  expect suggest(room, plan, round.puzzle.known_loop)?.plan == some(advised)
}
