// The round that's being played, the player's plan for it, and whether that has been mailed.
import extra/undo { History }
import ./rules/plan { Plan }
import ./rules/playback
import ./rules/rounds { Round }
import ./rules/trial { Trial }

pub type Phase = planning | mailing | judged

pub var round = Round.front_counter
pub var plan = Round.front_counter.puzzle.first_plan
pub var history = History<Plan>.new()
pub var phase = Phase.planning
var is_mid_gesture = false
var seconds_played = 0.0

pub live room = @round.puzzle.room
pub live trial = Trial(@room, @plan)
pub live frame = if @phase == :mailing { playback.frame_at(@trial, @seconds_played) } else { none }

pub fn open(round: Round) {
  @round = round
  @plan = round.puzzle.first_plan
  @history.clear()
  resume_planning()
}

pub fn resume_planning() {
  end_gesture()
  @phase = :planning
}

// All the adjustments up to the next `end_gesture` are undone together. Any of them calls back a
// parcel that's on its way, so a verdict is always about the plan that's showing.
pub fn adjust(plan: Plan) {
  if plan == @plan { return }
  if not @is_mid_gesture { @history.record(@plan) }
  @is_mid_gesture = true
  @plan = plan
  @phase = :planning
}

pub fn end_gesture() { @is_mid_gesture = false }

pub fn start_over() {
  resume_planning()
  adjust(@round.puzzle.first_plan)
  end_gesture()
}

pub fn step_back() {
  if @history.undo(edit @plan) { resume_planning() }
}

pub fn step_forward() {
  if @history.redo(edit @plan) { resume_planning() }
}

pub fn mail_or_skip() {
  if @phase == :mailing { return judge() }
  @seconds_played = 0.0
  @phase = :mailing
}

task play_film {
  run while @phase == :mailing

  var last_frame = await Window.next_frame()
  while @frame is not none {
    now = await Window.next_frame()

    // A hidden tab gets no frames, so a long gap counts as a short one.
    @seconds_played += min(now - last_frame, 100.0) / 1000.0
    last_frame = now
  }

  judge()
}

fn judge() { @phase = :judged }
