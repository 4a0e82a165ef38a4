// The player's plan for a round, together with the clerk's advice about it.
import json { Json }
import ./assist { Offer }
import ./plan { Plan }
import ./rounds { Round }
import ./trial { Trial, has_less_mismatch }

// A plan is assisted if any of the clerk's advice went into it.
pub data Attempt { plan: Plan, is_assisted: Bool = false }
pub Attempt is Json

pub type Advice = not_asked | offered(Offer) | nothing_better

pub type Desk {
  pub readonly round: Round,
  pub readonly attempt: Attempt,
  pub readonly advice: Advice,
}
  // An offer is always an improvement on the plan that's here now, so it can never be stale.
  claim if @advice is :offered(offer) {
    assist.is_improvement(offer, @round.puzzle.room, @attempt.plan)
  }

pub fn Desk.new(round: Round, attempt: Attempt) -> Desk {
  Desk { round, attempt, advice: :not_asked }
}

pub fn first_attempt(round: Round) -> Attempt { Attempt { plan: round.puzzle.first_plan } }

pub fn Desk.revise(edit self, attempt: Attempt) {
  @attempt = attempt
  @advice = :not_asked
}

pub fn Desk.ask_clerk(edit self) {
  claim @attempt == old @attempt

  puzzle = @round.puzzle
  @advice = match assist.suggest(puzzle.room, @attempt.plan, puzzle.known_loop) {
    some(offer) => :offered(offer)
    none => :nothing_better
  }
}

pub fn Desk.take_advice(edit self) {
  // Taking advice never leaves the player worse off, or with a loop that's no longer closed.
  spec before = Trial((old @round).puzzle.room, (old @attempt).plan).outcome
  claim if (old @advice) is :offered(_) {
    has_less_mismatch(Trial(@round.puzzle.room, @attempt.plan).outcome, before)
  }

  claim if before.is_closed() { Trial(@round.puzzle.room, @attempt.plan).outcome.is_closed() }

  :offered(offer) = @advice else return
  @revise(Attempt { plan: offer.plan, is_assisted: true })
}

pub fn Desk.decline_advice(edit self) { @advice = :not_asked }
