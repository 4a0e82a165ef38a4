// The picture of the room.
import ../drag
import ../game
import ../rules/floor
import ./already_mailed { AlreadyMailed }
import ./film { Capsule, Film }
import ./forecast { Forecast, Preview }
import ./handles { Handles }
import ./scenery { Bumpers, Chute, Floor }

// The picture goes this far past each edge of the floor, to make room for the chute.
const margin = 70.0
const width = floor.width + 2.0 * margin
const height = floor.height + 2.0 * margin

// With a handler for the press, the picture goes on hearing a pointer that's dragged off its edge.
pub view Stage() {
  <svg
    class="stage"
    viewBox="{-margin} {-margin} {width} {height}"
    role="img"
    aria-label="The sorting floor"
    on.pointerdown={}
    on.pointermove={drag.follow(event, width / event.width)}
    on.pointerup={drag.release(event)}
    on.pointercancel={drag.release(event)}
  >
    <Floor room={game.room}/>
    if game.frame is some(frame) { <Film frame={frame}/> } else { <Forecast/> }
    <Preview/>
    <Bumpers bumpers={game.room.bumpers}/>
    <Chute room={game.room}>
      if game.frame?.in_tube is some(share) { <Capsule share={share}/> }
    </Chute>
    <AlreadyMailed/>
    if game.frame is none { <Handles/> }
  </svg>
}
