// The reward for closing a loop.
import ./chute
import ./desk { Attempt }
import ./rounds { Round }
import ./trial { Trial, closes_loop }

// A loop is first class if its mismatch is no more than this.
pub const first_class_percent = 25

pub type Postmark {
  pub readonly round: Round,
  pub readonly attempt: Attempt,
  pub readonly posted_tick: Int,
  pub readonly delivered_tick: Int,
  pub readonly percent: Int,
}
  // There's no way to make a postmark for a loop that doesn't close.
  claim closes_loop(@round.puzzle.room, @attempt.plan)
  claim @posted_tick - @delivered_tick == chute.delay_ticks
  claim @percent <= 100

pub fn award(round: Round, attempt: Attempt) -> Postmark? {
  claim (result is not none) == closes_loop(round.puzzle.room, attempt.plan)
  claim if result is some(postmark) { postmark.round == round and postmark.attempt == attempt }

  :delivered(exit, gaps) = Trial(round.puzzle.room, attempt.plan).outcome else return none
  if not gaps.agree() { return none }
  Postmark {
    round,
    attempt,
    posted_tick: chute.entry_for(exit).tick,
    delivered_tick: exit.tick,
    percent: gaps.percent(),
  }
}

pub fn Postmark.is_first_class(self) -> Bool { @percent <= first_class_percent }

// A loop that was closed by hand beats any that was assisted. After that, the closer one wins.
pub fn Postmark.beats(self, other: Postmark) -> Bool {
  (@attempt.is_assisted, @percent) < (other.attempt.is_assisted, other.percent)
}
