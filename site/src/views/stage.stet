// The picture of the room.
import ../game
import ../rules/floor
import ./forecast { Forecast }
import ./parcel { Parcel }
import ./scenery { Bumpers, Chute, Floor }

// The picture goes this far past each edge of the floor, to make room for the chute.
const margin = 70.0
const width = floor.width + 2.0 * margin
const height = floor.height + 2.0 * margin

pub view Stage() {
  <svg
    class="stage"
    viewBox="{-margin} {-margin} {width} {height}"
    role="img"
    aria-label="The sorting floor"
  >
    <Floor room={game.room}/>
    <Forecast/>
    <Bumpers bumpers={game.room.bumpers}/>
    <Chute room={game.room}/>
    <Parcel age={:older} at={game.room.exit(game.plan).position}/>
    <Parcel age={:younger} at={game.room.counter}/>
  </svg>
}
