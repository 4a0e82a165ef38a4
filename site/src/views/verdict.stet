// The stamp that a mailed parcel gets if its loop doesn't close.
import ../game
import ../rules/trial { Outcome }

pub view Verdict() {
  live outcome = game.trial.outcome

  <div class="verdict" role="status">
    if game.phase == :judged and not @outcome.is_closed() {
      (stamp, reason) = ruling(@outcome)
      <p class="rubber-stamp"><strong>{stamp}</strong> <span>{reason}</span></p>
    }
  </div>
}

fn ruling(outcome: Outcome) -> (Text, Text) {
  match outcome {
    :delivered(_, _) => ("Paradox", "What went in isn’t what came out.")
    :missed(_) => ("Undelivered", "It never went in, so who was that in blue?")
    :late(_) => ("Too late", "The office closed before it got there.")
    :jammed => ("Jammed", "Two parcels can’t be in one place, even if they’re one parcel.")
  }
}
