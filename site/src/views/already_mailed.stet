// The chute takes a parcel only once, so an older self that slides into it doesn't come out again.
import ../game
import ../rules/floor { Side }
import ../rules/vector { Vector }
import ./shapes { moved_to, point }

// The words begin this far from the path's end, so that they don't lie along the way into the
// mouth.
table offset(side: Side) -> Vector {
  :top or :bottom => side.inward * 30.0
  :left or :right => side.inward * 20.0 + Vector(0.0, -55.0)
}

pub view AlreadyMailed() {
  live inlet = game.room.inlet
  live end = game.trial.meeting.older.end().position

  if @inlet.holds(@end) {
    <g class="already-mailed" transform={moved_to(@end)}>
      <circle r="9"/>
      <path d="M0 0 L{point(offset(@inlet.side) * 0.7)}"/>
      <text
        transform={moved_to(offset(@inlet.side))}
        text-anchor={if @inlet.center.x > floor.width / 2.0 { "end" } else { "start" }}
      >
        "Already mailed"
      </text>
    </g>
  }
}
