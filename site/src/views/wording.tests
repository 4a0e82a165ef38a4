import ../rules/plan { Dial, Plan }
import ../rules/rounds { Round }

// This goes by where the parcel is after six seconds, and not by when its track ends.
fn check_words(round: Round, plan: Plan) {
  run = Trial(round.puzzle.room, plan)
  last = run.meeting.younger.at(6.0).position
  from_edge = min(min(last.x, 900.0 - last.x), min(last.y, 540.0 - last.y))
  is_called_late = summary(run) == "It's still sliding at closing time."

  // On the very edge, rounding decides.
  if from_edge.abs() > 1e-6 {
    expect is_called_late == (from_edge > 0.0 and not run.meeting.is_jammed)
  }

  centimeters = round.puzzle.room.inlet.distance_to(run.meeting.younger.end().position)
  if centimeters > 1e-6 and not run.meeting.is_jammed {
    word = if is_called_late { "short" } else { "wide" }
    expect mismatch(run.outcome) == "{centimeters.round_to(9).ceil().to_fixed(0)} cm {word}"
  }
}

test "a parcel is called late exactly if it's on the floor at six seconds" (plan: Plan) {
  for round in Round.all { check_words(round, plan) }
}

test "the words change just where a slower throw runs out of time" {
  round = each(Round.all)
  for plan in [round.puzzle.first_plan, round.puzzle.known_loop] {
    for speed in Dial.speed.low..=Dial.speed.high { check_words(round, plan.turned(:speed, speed)) }
  }
}

// In round 1, a throw at 15 degrees goes straight left, 330 cm below the top. An exit at no angle
// goes straight right, 360 cm below the top and its position further.
test "a distance that's exactly whole is given as it is, whether it's short or apart" {
  room = Round.front_counter.puzzle.room
  for speed in 60..=71 {
    expect mismatch(Trial(room, Plan(150, speed, 0, 90, 0, 600)).outcome) == "330 cm short"
  }

  for place in 31..=90 {
    for speed in 140..=600 by 20 {
      expect summary(Trial(room, Plan(150, speed, 0, place, 0, 400)))
        == "They pass {place - 30} cm apart."
    }
  }
}
