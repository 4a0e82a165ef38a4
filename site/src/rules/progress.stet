// What's kept between visits.
import json { Json }
import ./desk { Attempt, first_attempt }
import ./postmark { Postmark, award }
import ./rounds { Round }

// A postmark isn't saved, only the attempt that earned it. That's run again to get the postmark
// back, so editing what's saved can't forge one.
pub type Progress {
  pub readonly round: Round = :front_counter,
  drafts: Map<Round, Attempt> = Map(),
  best: Map<Round, Attempt> = Map(),
}

pub Progress is Json

pub fn Progress.new() -> Progress { Progress {} }

pub fn Progress.draft(self, round: Round) -> Attempt {
  @drafts.get(round) else first_attempt(round)
}

pub fn Progress.keep_draft(edit self, round: Round, attempt: Attempt) {
  @round = round
  @drafts[round] = attempt
}

pub fn Progress.postmark(self, round: Round) -> Postmark? { award(round, try @best.get(round)) }

pub fn Progress.collect(edit self, earned: Postmark) {
  if @postmark(earned.round) is some(held) and not earned.beats(held) { return }
  @best[earned.round] = earned.attempt
}
