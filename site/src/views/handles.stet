// The two parcels at their starting places, with the arrows that aim them.
import ../drag
import ../game
import ../rules/floor
import ../rules/handle { Handle, arrow_tip }
import ../rules/motion { Motion }
import ./parcel { Parcel }
import ./shapes { moved_to, placed }

pub view Handles() {
  live throw = game.room.throw(game.plan)
  live exit = game.room.exit(game.plan)

  if game.trial.outcome is :delivered(delivered, _) {
    <Delivery motion={game.room.outlet.motion(delivered)}/>
  }
  <Arrow motion={@exit} class="older"/>
  <Arrow motion={@throw} class="younger"/>
  <Parcel age={:older} at={@exit.position}/>
  <Parcel age={:younger} at={@throw.position}/>

  // The arrows come last, so that a short one can still be picked up beside its parcel.
  for target in Handle.all.reversed() {
    <circle
      class="grip {target.name}"
      r="36"
      transform={moved_to(target.position(game.room, game.plan))}
      on.pointerdown={drag.grab(target, event)}
    />
  }
}

fn arrow_length(motion: Motion) -> F64 { motion.position.distance_to(arrow_tip(motion)).round() }

view Arrow(motion: Motion, ...g) {
  <g ... transform={placed(motion.position, motion.velocity)}>
    <path class="shaft" d="M0 0 H{arrow_length(motion)}"/>
    <circle class="knob" cx={arrow_length(motion)} r="15"/>
    <path class="chevron" d="M{arrow_length(motion) - 3.0} -7 l8 7 l-8 7"/>
  </g>
}

// How the parcel really comes out, to hold against the proposal.
view Delivery(motion: Motion) {
  <g class="delivery" transform={placed(motion.position, motion.velocity)}>
    <circle r={floor.parcel_radius}/>
    <path d="M{floor.parcel_radius} 0 H{arrow_length(motion)} m-11 -8 l11 8 l-11 8"/>
  </g>
}
