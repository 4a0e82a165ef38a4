// What the post office makes of a parcel once it has been mailed.
import ../game
import ../rules/trial { Outcome }

pub view Verdict() {
  live outcome = game.trial.outcome

  <div class="verdict" role="status">
    if game.phase == :judged {
      (stamp, reason) = ruling(@outcome)
      <p class="rubber-stamp"><strong>{stamp}</strong> <span>{reason}</span></p>
    }
  </div>
}

fn ruling(outcome: Outcome) -> (Text, Text) {
  match outcome {
    :delivered(_, gaps) if gaps.agree() => ("Loop closed", "It sent itself.")
    :delivered(_, _) => ("Paradox", "What went in isn’t what came out.")
    :missed(_) => ("Undelivered", "It never went in, so who was that in blue?")
    :jammed => ("Jammed", "Two parcels can’t be in one place, even if they’re one parcel.")
  }
}
