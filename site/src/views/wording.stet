// How the page describes a trial.
import ../rules/chart { Grade }
import ../rules/rounding
import ../rules/trial { Outcome, Trial }

pub fn summary(run: Trial) -> Text {
  match run.outcome {
    :delivered(_, gaps) if gaps.agree() => "Entry and exit agree. Mail it!"
    :delivered(_, _) => "It goes in, but comes out differently."
    :missed(_) if not run.meeting.bumps.is_empty() => "They collide, but it misses the chute."
    :missed(_) => match run.meeting.closest_pass() {
      some(pass) => "They pass {rounding.rounded_up(pass.clearance())} cm apart."
      none => "They’re never on the floor together."
    }
    :late(_) => "It's still sliding at closing time."
    :jammed => "One lands on top of the other."
  }
}

pub table mismatch(outcome: Outcome) -> Text {
  :delivered(_, gaps)  => "{gaps.percent()}%"
  :missed(centimeters) => "{centimeters} cm wide"
  :late(centimeters)   => "{centimeters} cm short"
  :jammed              => "jammed"
}

pub table grade_name(grade: Grade) -> Str {
  :first_class => "First class"
  :closed      => "Closed"
  :goes_in     => "Goes in"
  :jams        => "Jams"
  :collides    => "Collides"
  :nothing     => "No collision"
}
