// Tries a dial across its whole range, so that its slider can show where it's worth looking.
import ./plan { Dial, Plan }
import ./room { Room }
import ./trial { Trial }

const samples = 180

pub type Prospect = nothing | collides | goes_in

// A run of a dial's values, from `from` to `to` inclusive. Its color goes on to `painted_to`, which
// is where the next one starts if they're neighbors.
pub data Stretch { prospect: Prospect, from: Int, to: Int, painted_to: Int }

pub fn survey(room: Room, plan: Plan, dial: Dial) -> List<Stretch> {
  var stretches = List<Stretch>()
  for sample in 0..=samples {
    value = dial.low + (dial.high - dial.low) * sample / samples
    prospect = prospect_of(Trial(room, plan.turned(dial, value)))
    if edit stretches.last() is some(last) {
      // Paint on up to this sample, or a gray gap would show where two colors should meet.
      if prospect != :nothing { last.painted_to = value }
      if prospect == last.prospect {
        last.to = value
        continue
      }
    }

    stretches.push(Stretch { prospect, from: value, to: value, painted_to: value })
  }

  stretches.filter(stretch => stretch.prospect != :nothing)
}

fn prospect_of(run: Trial) -> Prospect {
  if run.outcome is :delivered(_, _) { return :goes_in }
  if run.meeting.bumps.is_empty() { :nothing } else { :collides }
}
