// A trial as a short film. It runs forward until the thrown parcel is gone. If that went into the
// chute, the film then rewinds to follow it into the past.
import ./chute
import ./trial { Trial }

const lead_in_seconds = 0.4
const rewind_seconds = 1.5

// `time` is what the room's clock says. `in_tube` is how far along the tube the parcel is, from 0
// to 1.
pub data Frame { time: F64, in_tube: F64? = none }

// What to show after `elapsed` seconds, or none once the film is over.
pub fn frame_at(run: Trial, elapsed: F64) -> Frame? {
  (younger, older) = (run.meeting.younger, run.meeting.older)
  time = min(younger.start.time, older.start.time) - lead_in_seconds + elapsed
  last_time = if run.outcome == :jammed {
    max(younger.start.time, older.start.time)
  } else {
    younger.end_time
  }

  if time <= last_time { return Frame { time } }

  :delivered(exit, _) = run.outcome else return none
  share = (time - last_time) / rewind_seconds
  if share > 1.0 { return none }
  eased = share * share * (3.0 - 2.0 * share)
  Frame { time: last_time + (chute.seconds(exit.tick) - last_time) * eased, in_tube: eased }
}
