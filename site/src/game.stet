// The round that's being played, and the player's plan for it.
import extra/undo { History }
import ./rules/plan { Plan }
import ./rules/rounds { Round }
import ./rules/trial { Trial }

pub var round = Round.front_counter
pub var plan = Round.front_counter.puzzle.first_plan
pub var history = History<Plan>.new()
var is_mid_gesture = false

pub live room = @round.puzzle.room
pub live trial = Trial(@room, @plan)

pub fn open(round: Round) {
  @round = round
  @plan = round.puzzle.first_plan
  @history.clear()
  end_gesture()
}

// All the adjustments up to the next `end_gesture` are undone together.
pub fn adjust(plan: Plan) {
  if plan == @plan { return }
  if not @is_mid_gesture { @history.record(@plan) }
  @is_mid_gesture = true
  @plan = plan
}

pub fn end_gesture() { @is_mid_gesture = false }

pub fn start_over() {
  end_gesture()
  adjust(@round.puzzle.first_plan)
  end_gesture()
}

pub fn step_back() {
  end_gesture()
  @history.undo(edit @plan)
}

pub fn step_forward() {
  end_gesture()
  @history.redo(edit @plan)
}
