// The player's plan for a round, together with the clerk's advice about it.
import json { Json }
import ./assist { Offer }
import ./pins { Pins, no_pins }
import ./plan { Dial, Plan }
import ./rounds { Round }
import ./trial { Trial, has_less_mismatch }

// A plan is assisted if any of the clerk's advice went into it.
pub data Attempt { plan: Plan, is_assisted: Bool = false }
pub Attempt is Json

// An attempt that's still being worked on. Only this has pins, so they can't bear on a postmark.
pub data Draft { plan: Plan, pins: Pins = no_pins, is_assisted: Bool = false }
pub Draft is Json

pub fn Draft.attempt(self) -> Attempt {
  claim result.plan == @plan and result.is_assisted == @is_assisted

  Attempt { plan: @plan, is_assisted: @is_assisted }
}

pub type Advice = not_asked | offered(Offer) | nothing_better

pub type Desk { pub readonly round: Round, pub readonly draft: Draft, pub readonly advice: Advice }
  // An offer is always an improvement on the plan that's here now, so it can never be stale.
  claim if @advice is :offered(offer) {
    assist.is_improvement(offer, @round.puzzle.room, @draft.plan)
  }

  // The clerk never offers to move a pinned dial.
  claim if @advice is :offered(offer) { @draft.pins.allow(@draft.plan, offer.plan) }

  // A dial never moves while it stays pinned. Undo and Redo only retrace these steps.
  claim every method except [restore] {
    every dial: Dial {
      if (old @draft).pins.has(dial) and @draft.pins.has(dial) {
        @draft.plan.get(dial) == (old @draft).plan.get(dial)
      }
    }
  }

  // Nothing gets past a pin by taking it out.
  claim every method except [toggle_pin, start_over, restore] { @draft.pins == (old @draft).pins }

  // A plan is never judged by another round's room or tolerance.
  claim every method { @round == old @round }

  // Only advice marks a plan as assisted, and the mark stays until the player goes back or starts
  // over.
  claim every method except [take_advice, restore] {
    if @draft.is_assisted { (old @draft).is_assisted }
  }
  claim every method except [start_over, restore] {
    if (old @draft).is_assisted { @draft.is_assisted }
  }

pub fn Desk.new(round: Round, draft: Draft) -> Desk {
  claim result.round == round and result.draft == draft

  Desk { round, draft, advice: :not_asked }
}

pub fn first_draft(round: Round) -> Draft { Draft { plan: round.puzzle.first_plan } }

pub fn Desk.adjust(edit self, plan: Plan) {
  claim if @draft.pins.allow((old @draft).plan, plan) { @draft.plan == plan }
  claim every dial: Dial {
    @draft.pins.has(dial) or @draft.plan.get(dial) == plan.get(dial)
  }

  @draft.plan = @draft.pins.limit(@draft.plan, plan)
  @advice = :not_asked
}

pub fn Desk.toggle_pin(edit self, dial: Dial) {
  claim @draft.pins == (old @draft).pins.toggled(dial)
  claim @draft.plan == (old @draft).plan and @advice is :not_asked

  @draft.pins = @draft.pins.toggled(dial)
  @advice = :not_asked
}

pub fn Desk.start_over(edit self) {
  // The advice goes along with the mark.
  claim @draft.plan == @round.puzzle.first_plan and not @draft.is_assisted
  claim every dial: Dial { not @draft.pins.has(dial) }

  @draft = first_draft(@round)
  @advice = :not_asked
}

// Brings back a plan for Undo or Redo, with the pins and the mark that it had.
pub fn Desk.restore(edit self, draft: Draft) {
  claim @draft == draft

  @draft = draft
  @advice = :not_asked
}

pub fn Desk.ask_clerk(edit self) {
  claim @draft == old @draft

  // The clerk never gives up while the loop that it knows would be better, and the pins allow that.
  spec room = (old @round).puzzle.room
  claim if has_less_mismatch(
    Trial(room, @round.puzzle.known_loop).outcome,
    Trial(room, @draft.plan).outcome,
  ) {
    @advice is :offered(_) or not @draft.pins.allow(@draft.plan, @round.puzzle.known_loop)
  }

  claim if assist.can_one_dial_help(room, @draft.plan, @draft.pins) { @advice is :offered(_) }

  // What's claimed of a suggestion's round figures holds for the offer on the desk.
  claim if @advice is :offered(offer) {
    assist.suggest(room, @draft.plan, @round.puzzle.known_loop, @draft.pins) == some(offer)
  }

  puzzle = @round.puzzle
  @advice = match assist.suggest(puzzle.room, @draft.plan, puzzle.known_loop, @draft.pins) {
    some(offer) => :offered(offer)
    none => :nothing_better
  }
}

pub fn Desk.take_advice(edit self) {
  // Taking advice never leaves the player worse off, or with a loop that's no longer closed.
  spec before = Trial((old @round).puzzle.room, (old @draft).plan).outcome
  claim if (old @advice) is :offered(_) {
    has_less_mismatch(Trial(@round.puzzle.room, @draft.plan).outcome, before)
  }

  claim if before.is_closed() { Trial(@round.puzzle.room, @draft.plan).outcome.is_closed() }

  // The player gets just the plan that was offered, marked as assisted.
  claim if (old @advice) is :offered(taken) {
    @draft.plan == taken.plan and @draft.is_assisted
  } else {
    @draft == old @draft
  }

  :offered(offer) = @advice else return
  @draft = Draft { ..@draft, plan: offer.plan, is_assisted: true }
  @advice = :not_asked
}

pub fn Desk.decline_advice(edit self) {
  claim @draft == old @draft

  @advice = :not_asked
}
