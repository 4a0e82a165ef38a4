// The reward for closing a loop.
import ./chute
import ./desk { Attempt }
import ./rounds { Round }
import ./trial { Trial, closes_loop }

// A loop is first class if its mismatch is no more than this.
pub const first_class_percent = 25

pub type Postmark {
  pub readonly round: Round,
  pub readonly attempt: Attempt,
  pub readonly posted_tick: Int,
  pub readonly delivered_tick: Int,
  pub readonly percent: Int,
}
  // There's no way to make a postmark for a loop that doesn't close.
  claim closes_loop(@round.puzzle.room, @attempt.plan)
  claim @posted_tick - @delivered_tick == chute.delay_ticks
  claim @percent <= 100

  // Its two times and its mismatch are those of its own plan's run.
  claim trial.entry(@round.puzzle.room, @round.puzzle.room.play(@attempt.plan)) is some(actual)
    and @posted_tick == actual.tick
  claim Trial(@round.puzzle.room, @attempt.plan).outcome is :delivered(exit, gaps)
    and @delivered_tick == exit.tick
    and @percent == gaps.percent()

pub fn award(round: Round, attempt: Attempt) -> Postmark? {
  claim (result is not none) == closes_loop(round.puzzle.room, attempt.plan)
  claim if result is some(postmark) { postmark.round == round and postmark.attempt == attempt }

  :delivered(exit, gaps) = Trial(round.puzzle.room, attempt.plan).outcome else return none
  if not gaps.agree() { return none }
  Postmark {
    round,
    attempt,
    posted_tick: chute.entry_for(exit).tick,
    delivered_tick: exit.tick,
    percent: gaps.percent(),
  }
}

pub fn Postmark.is_first_class(self) -> Bool {
  // No gap in its run is more than a quarter of what's allowed.
  claim Trial(@round.puzzle.room, @attempt.plan).outcome is :delivered(_, gaps)
    and result == [gaps.position, gaps.velocity, gaps.time].all(gap => gap.size <= gap.allowed / 4)

  @percent <= first_class_percent
}

// A loop that was closed by hand beats any that was assisted. After that, the closer one wins.
pub fn Postmark.beats(self, other: Postmark) -> Bool {
  (@attempt.is_assisted, @percent) < (other.attempt.is_assisted, other.percent)
}
