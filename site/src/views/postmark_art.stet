// A postmark, whose emblem is the very loop that earned it.
import ../rules/floor
import ../rules/postmark { Postmark }
import ./shapes { line_through, moved_to }

pub view PostmarkArt(postmark: Postmark) {
  <svg
    viewBox="-108 -108 470 216"
    class.assisted={postmark.attempt.is_assisted}
    role="img"
    aria-label="Postmark for {postmark.round.title}"
  >
    <filter id="ink-{postmark.round.number()}">
      <feTurbulence type="fractalNoise" baseFrequency="0.7" result="grain"/>
      <feDisplacementMap in="SourceGraphic" in2="grain" scale="1.8"/>
    </filter>
    <g filter="url(#ink-{postmark.round.number()})">
      <Seal postmark={postmark}/>
      <Cancellation postmark={postmark}/>
    </g>
  </svg>
}

view Seal(postmark: Postmark) {
  live meeting = postmark.round.puzzle.room.play(postmark.attempt.plan)

  <circle r="103" stroke-width="5"/>
  <circle r="72"/>
  <path id="over-{postmark.round.name}" d="M-81 0A81 81 0 0 1 81 0" stroke="none"/>
  <path id="under-{postmark.round.name}" d="M-92 0A92 92 0 0 0 92 0" stroke="none"/>
  <text>
    <textPath href="#over-{postmark.round.name}" startOffset="50%">"MAILED TO YESTERDAY"</textPath>
  </text>
  <text>
    <textPath href="#under-{postmark.round.name}" startOffset="50%">
      {postmark.round.title}
    </textPath>
  </text>
  <g class="emblem" transform="scale(0.132) translate({-floor.width / 2.0} {-floor.height / 2.0})">
    <rect width={floor.width} height={floor.height} rx="50"/>
    <path class="thrown" d={line_through(@meeting.younger.points())}/>
    <path d={line_through(@meeting.older.points())} stroke-dasharray="0 46"/>
    for i, bump in @meeting.bumps key i {
      <circle r="40" transform={moved_to(bump.younger)}/>
      <circle r="40" transform={moved_to(bump.older)}/>
    }
  </g>
}

view Cancellation(postmark: Postmark) {
  live sorted_by = if postmark.attempt.is_assisted { "Clerk assisted" } else { "Sorted by hand" }

  for y in [-78, -64, 64, 78] {
    <path d="M96 {y} q16 -10 32 0 t32 0 t32 0 t32 0 t32 0 t32 0 t32 0 t32 0"/>
  }
  <text class="small" x="234" y="-30">"Posted today 00:00:01"</text>
  <text class="small" x="234" y="-10">"Arrived yesterday 23:59:59"</text>
  <text class="grade" x="234" y="21">
    if postmark.is_first_class() { "★ First class ★" } else { "Second class" }
  </text>
  <text class="small sorter" x="234" y="43">{@sorted_by}</text>
}
