// The player's plan for a round, together with the clerk's advice about it.
import json { Json }
import ./assist { Offer }
import ./plan { Plan }
import ./rounds { Round }
import ./trial { Trial, has_less_mismatch }

// A plan is assisted if any of the clerk's advice went into it.
pub data Attempt { plan: Plan, is_assisted: Bool = false }
pub Attempt is Json

pub type Advice = not_asked | offered(Offer) | nothing_better

pub type Desk {
  pub readonly round: Round,
  pub readonly attempt: Attempt,
  pub readonly advice: Advice,
}
  // An offer is always an improvement on the plan that's here now, so it can never be stale.
  claim if @advice is :offered(offer) {
    assist.is_improvement(offer, @round.puzzle.room, @attempt.plan)
  }

  // A plan is never judged by another round's room or tolerance.
  claim every method { @round == old @round }

  // Only advice marks a plan as assisted, and the mark stays until the player goes back or starts
  // over.
  claim every method except [take_advice, restore] {
    if @attempt.is_assisted { (old @attempt).is_assisted }
  }
  claim every method except [start_over, restore] {
    if (old @attempt).is_assisted { @attempt.is_assisted }
  }

pub fn Desk.new(round: Round, attempt: Attempt) -> Desk {
  claim result.round == round and result.attempt == attempt

  Desk { round, attempt, advice: :not_asked }
}

pub fn first_attempt(round: Round) -> Attempt { Attempt { plan: round.puzzle.first_plan } }

pub fn Desk.adjust(edit self, plan: Plan) {
  claim @attempt.plan == plan

  @attempt.plan = plan
  @advice = :not_asked
}

pub fn Desk.start_over(edit self) {
  // The advice goes along with the mark.
  claim @attempt.plan == @round.puzzle.first_plan and not @attempt.is_assisted

  @attempt = first_attempt(@round)
  @advice = :not_asked
}

// Brings back an attempt for Undo or Redo, with the mark that it had.
pub fn Desk.restore(edit self, attempt: Attempt) {
  claim @attempt == attempt

  @attempt = attempt
  @advice = :not_asked
}

pub fn Desk.ask_clerk(edit self) {
  claim @attempt == old @attempt

  // The clerk never gives up while the loop that it knows would be better.
  spec room = (old @round).puzzle.room
  claim if has_less_mismatch(
    Trial(room, @round.puzzle.known_loop).outcome,
    Trial(room, @attempt.plan).outcome,
  ) {
    @advice is :offered(_)
  }

  puzzle = @round.puzzle
  @advice = match assist.suggest(puzzle.room, @attempt.plan, puzzle.known_loop) {
    some(offer) => :offered(offer)
    none => :nothing_better
  }
}

pub fn Desk.take_advice(edit self) {
  // Taking advice never leaves the player worse off, or with a loop that's no longer closed.
  spec before = Trial((old @round).puzzle.room, (old @attempt).plan).outcome
  claim if (old @advice) is :offered(_) {
    has_less_mismatch(Trial(@round.puzzle.room, @attempt.plan).outcome, before)
  }

  claim if before.is_closed() { Trial(@round.puzzle.room, @attempt.plan).outcome.is_closed() }

  // The player gets just the plan that was offered, marked as assisted.
  claim if (old @advice) is :offered(taken) {
    @attempt.plan == taken.plan and @attempt.is_assisted
  } else {
    @attempt == old @attempt
  }

  :offered(offer) = @advice else return
  @attempt = Attempt { plan: offer.plan, is_assisted: true }
  @advice = :not_asked
}

pub fn Desk.decline_advice(edit self) {
  claim @attempt == old @attempt

  @advice = :not_asked
}
