// What's kept between visits.
import json { Json }
import ./desk { Attempt, Desk, Draft, first_draft }
import ./postmark { Postmark, award }
import ./rounds { Round }

// A postmark isn't saved, only the attempt that earned it. That's run again to get the postmark
// back, so editing what's saved can't forge one.
pub type Progress {
  pub readonly round: Round = :front_counter,
  pub readonly drafts: Map<Round, Draft> = Map(),
  pub readonly best: Map<Round, Attempt> = Map(),
}
  // No change loses a postmark, or swaps it for a worse one.
  claim every method {
    every round: Round {
      if (old self).postmark(round) is some(held) and @postmark(round) returns kept {
        is_as_good(kept, held)
      }
    }
  }

// Its defaults would hide damage, so saves go through save_format.stet.
pub Progress is Json

// Red ink is better than blue, and in the same ink a closer loop is better.
spec fn is_as_good(kept: Postmark?, other: Postmark) -> Bool {
  postmark = kept else return false
  if postmark.attempt.is_assisted == other.attempt.is_assisted {
    postmark.percent <= other.percent
  } else {
    other.attempt.is_assisted
  }
}

pub fn Progress.new() -> Progress { Progress {} }

pub fn Progress.kept_draft(self, round: Round) -> Draft? { @drafts.get(round) }

pub fn Progress.draft(self, round: Round) -> Draft { @kept_draft(round) else first_draft(round) }

pub fn Progress.desk(self, round: Round) -> Desk {
  claim result.round == round and result.draft == @draft(round)

  Desk(round, @draft(round))
}

pub fn Progress.keep_draft(edit self, round: Round, draft: Draft) {
  claim @round == round and @draft(round) == draft
  claim every other: Round { other == round or @draft(other) == (old self).draft(other) }
  claim identical(@best, old @best)

  @round = round
  @drafts[round] = draft
}

pub fn Progress.postmark(self, round: Round) -> Postmark? {
  claim if result is some(postmark) { postmark.round == round }

  award(round, try @best.get(round))
}

pub fn Progress.postmarks(self) -> List<Postmark> {
  Round.all.filter_map(round => @postmark(round))
}

pub fn Progress.collect(edit self, earned: Postmark) {
  // The album ends up with this postmark or one that's as good, and gains no other.
  claim if @postmark(earned.round) returns kept { is_as_good(kept, earned) }
  claim every round: Round {
    @best.get(round) == (old @best).get(round)
      or (round == earned.round and @best.get(round) == earned.attempt)
  }

  claim identical(@drafts, old @drafts) and @round == old @round

  if @postmark(earned.round) is some(held) and not earned.beats(held) { return }
  @best[earned.round] = earned.attempt
}

// Takes in another copy's pieces, whose plans replace these. Damage to a round's name can give
// another round two plans, and then the first counts.
pub fn Progress.take_in(edit self, open: Round?, drafts: [(Round, Draft)], postmarks: [Postmark]) {
  claim @round == (open else old @round)
  claim every round: Round {
    @kept_draft(round) == match drafts.first_where(draft => draft.0 == round) {
      some(draft) => some(draft.1)
      none => (old self).kept_draft(round)
    }
  }

  // Whatever the other pieces are, the album gets each postmark or one that's as good, and no
  // others.
  claim every given in postmarks {
    if @postmark(given.round) returns kept { is_as_good(kept, given) }
  }

  claim every round: Round {
    @best.get(round) == (old @best).get(round)
      or any given in postmarks { given.round == round and @best.get(round) == given.attempt }
  }

  for postmark in postmarks { @collect(postmark) }
  for round in Round.all {
    if drafts.first_where(draft => draft.0 == round) is some(draft) { @drafts[round] = draft.1 }
  }

  @round = open else @round
}
