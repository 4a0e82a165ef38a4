// When each parcel is on the floor, and the jump back in time that should join the two.
import icons { Icon }
import ../game
import ../rules/chute
import ../rules/track { Track, closing_second }
import ./parcel { Age }

const first_second = -2
const last_second = closing_second

pub view Timeline() {
  <div class="timeline">
    // The second half of a double click would land on Skip.
    <button class="primary" on.click={if event.click_count != 2 { game.mail_or_skip() }}>
      if game.phase == :mailing {
        <Icon name={icons.skip_forward}/>
        "Skip"
      } else {
        <Icon name={icons.send}/>
        "Mail it"
      }
    </button>
    <Diagram/>
  </div>
}

// How far across the timeline a time is, in percent.
fn across(time: F64) -> F64 {
  (100.0 * (time - F64(first_second)) / F64(last_second - first_second)).round_to(2)
}

view Diagram() {
  live meeting = game.trial.meeting

  <svg role="img" aria-label="Timeline">
    <Ruler/>
    <Span age={:younger} track={@meeting.younger} y={12} label="throw"/>
    <Span age={:older} track={@meeting.older} y={56} label="exit"/>
    for i, bump in @meeting.bumps key i {
      <line class="knock" x1="{across(bump.time)}%" x2="{across(bump.time)}%" y1="12" y2="56.1"/>
    }
    if game.trial.outcome is :delivered(exit, _) {
      <Jump from={across(@meeting.younger.end_time)} to={across(chute.seconds(exit.tick))}/>
    }
    if game.frame is some(frame) {
      x = max(0.0, across(frame.time))
      <line class="now" x1="{x}%" x2="{x}%" y2="68"/>
    }
  </svg>
}

view Ruler() {
  for second in first_second..=last_second {
    x = across(F64(second))
    <line class="rule" x1="{x}%" x2="{x}%" y2="68"/>
    <text x="{x}%" y="78">{"{second} s".replace("-", "−")}</text>
  }
}

view Span(age: Age, track: Track, y: Int, label: Str) {
  <g class="span {age.name}">
    <line x1="{across(track.start.time)}%" x2="{across(track.end_time)}%" y1={y} y2={y}/>
    <text x="{across(track.start.time)}%" dx="-5" y={y}>{label}</text>
  </g>
}

view Jump(from: F64, to: F64) {
  <g class="jump">
    <line x1="{from}%" x2="{from}%" y1="5" y2="34"/>
    <line class="back" x1="{from}%" x2="{to}%" y1="34" y2="34"/>
    <svg x="{to}%" y="34"><path d="M0 0V13m-4 -5l4 5l4 -5"/></svg>
    <text x="{from}%" dx="6" y="32">"−2 s"</text>
  </g>
}
