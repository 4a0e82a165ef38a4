// The round that's being played, and the player's plan for it.
import ./rules/plan { Dial }
import ./rules/rounds { Round }
import ./rules/trial { Trial }

pub var round = Round.front_counter
pub var plan = Round.front_counter.puzzle.first_plan

pub live room = @round.puzzle.room
pub live trial = Trial(@room, @plan)

pub fn open(round: Round) {
  @round = round
  @plan = round.puzzle.first_plan
}

pub fn turn(dial: Dial, value: Int) { @plan = @plan.turned(dial, value) }
pub fn nudge(dial: Dial, steps: Int) { @plan = @plan.nudged(dial, steps) }
