// The round that's being played, the player's plan for it, and whether that has been mailed.
import extra/undo { History }
import ./rules/desk { Desk, Draft, first_draft }
import ./rules/plan { Dial, Plan }
import ./rules/playback
import ./rules/postmark { award }
import ./rules/rounds { Round }
import ./rules/trial { Trial }
import ./saved

pub type Phase = planning | mailing | judged

data Snapshot { desk: Desk, history: History<Draft>, phase: Phase }

var desk = saved.progress.desk(saved.progress.round)
pub var history = History<Draft>.new()
pub var phase = Phase.planning
var before_gesture: Snapshot? = none
var seconds_played = 0.0

pub live round = @desk.round
pub live plan = @desk.draft.plan
pub live pins = @desk.draft.pins
pub live advice = @desk.advice
pub live room = @round.puzzle.room
pub live trial = Trial(@room, @plan)
pub live frame = if @phase == :mailing { playback.frame_at(@trial, @seconds_played) } else { none }
pub live earned = if @phase == :judged { award(@round, @desk.draft.attempt()) } else { none }

task save_draft {
  restart on @round, @desk.draft

  saved.keep_draft(@round, @desk.draft)
}

// This tab's own changes have just been saved, so a draft that differs was made in another. If this
// tab kept its older plan, or its steps to undo, its next save would erase that work.
task follow_other_tabs {
  restart on saved.progress.kept_draft(@round)

  if saved.progress.kept_draft(@round) is some(draft) and draft != @desk.draft { load(@round) }
}

task reopen_after_kill {
  restart on saved.recovered_round

  if saved.recovered_round is some(round) { open(round) }
}

pub fn open(round: Round) {
  if round != @round { load(round) }
}

fn load(round: Round) {
  @desk = saved.progress.desk(round)
  @history.clear()
  resume_planning()
}

// Any change calls back a parcel that's on its way, so a verdict is always about the plan that
// shows.
pub fn resume_planning() {
  end_gesture()
  @phase = :planning
}

// All the adjustments up to the next `end_gesture` are undone together.
pub fn adjust(plan: Plan) {
  if @pins.limit(@plan, plan) == @plan { return }
  if @before_gesture is none {
    @before_gesture = Snapshot { desk: @desk, history: @history, phase: @phase }
    @history.record(@desk.draft)
  }

  @desk.adjust(plan)
  @phase = :planning
}

pub fn end_gesture() { @before_gesture = none }

// Leaves everything as it was before the gesture's first adjustment.
pub fn cancel_gesture() {
  before = @before_gesture.take() else return
  @desk = before.desk
  @history = before.history
  @phase = before.phase
}

// An adjustment that's a step to undo by itself.
pub fn adjust_once(plan: Plan) {
  end_gesture()
  adjust(plan)
  end_gesture()
}

// A parcel that's on its way goes on, since its run hasn't changed.
pub fn toggle_pin(dial: Dial) {
  @history.record(@desk.draft)
  @desk.toggle_pin(dial)
  end_gesture()
}

pub fn start_over() {
  if @desk.draft != first_draft(@round) { @history.record(@desk.draft) }
  @desk.start_over()
  resume_planning()
}

pub fn step_back() {
  var draft = copy @desk.draft
  if @history.undo(edit draft) { restore(draft) }
}

pub fn step_forward() {
  var draft = copy @desk.draft
  if @history.redo(edit draft) { restore(draft) }
}

fn restore(draft: Draft) {
  @desk.restore(draft)
  resume_planning()
}

pub fn ask_clerk() {
  @desk.ask_clerk()
  resume_planning()
}

pub fn take_advice() {
  if @advice is not :offered(_) { return }
  @history.record(@desk.draft)
  @desk.take_advice()
  resume_planning()
}

pub fn decline_advice() { @desk.decline_advice() }

pub fn mail_or_skip() {
  if @phase == :mailing { return judge() }
  @seconds_played = 0.0
  @phase = :mailing
}

task play_film {
  run while @phase == :mailing

  var last_frame = await Window.next_frame()
  while @frame is not none {
    now = await Window.next_frame()

    // A hidden tab gets no frames, so a long gap counts as a short one.
    @seconds_played += min(now - last_frame, 100.0) / 1000.0
    last_frame = now
  }

  judge()
}

fn judge() {
  @phase = :judged
  if @earned is some(earned) { saved.collect(earned) }
}
