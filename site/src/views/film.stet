// The parcels in motion.
import ../game
import ../rules/chute
import ../rules/floor
import ../rules/lane { Lane }
import ../rules/meeting { Pose }
import ../rules/playback { Frame }
import ../rules/track { Track }
import ./forecast { DueRing, LaneStripe }
import ./parcel { Age, Parcel }
import ./shapes { line_through, moved_to }
import ./tube
import ./units

const fade_seconds = 0.1
const flash_seconds = 0.4

pub view Film(frame: Frame) {
  live meeting = game.trial.meeting
  live lane = Lane(game.room, game.plan)

  <g clip-path="url(#floor)" class.rewinding={frame.in_tube is not none}>
    <rect class="past" width={floor.width} height={floor.height}/>
    <text class="clock" x={floor.width / 2.0} y={floor.height / 2.0}>
      {units.seconds(chute.nearest_tick(frame.time))}
    </text>
    <LaneStripe lane={@lane}/>
    <DueRing lane={@lane} time={frame.time}/>
  </g>
  <Traveler age={:older} track={@meeting.older} time={frame.time}/>
  <Traveler age={:younger} track={@meeting.younger} time={max(frame.time, 0.0)}/>
  for i, bump in @meeting.bumps key i { <Flash bump={bump} time={frame.time}/> }
}

// A parcel grows as it comes out of the chute, and shrinks as it leaves the floor.
view Traveler(age: Age, track: Track, time: F64) {
  live seconds_off_floor = max(0.0, max(track.start.time - time, time - track.end_time))

  <path class="trail {age.name}" d={line_through(track.points_until(time))}/>
  if @seconds_off_floor < fade_seconds {
    <Parcel age={age} at={track.at(time).position} scale={1.0 - @seconds_off_floor / fade_seconds}/>
  }
}

view Flash(bump: Pose, time: F64) {
  live share = (time - bump.time) / flash_seconds

  if 0.0 <= @share < 1.0 {
    <circle
      class="flash"
      transform={moved_to(bump.midpoint())}
      r={24.0 + 60.0 * @share.sqrt()}
      pathLength="120"
      opacity={1.0 - @share}
    />
  }
}

// The parcel inside the tube. A dash of no length, with round ends, is a dot that follows the
// route.
pub view Capsule(share: F64) {
  live route = line_through(tube.route(game.room))

  <path class="wake" d={@route} pathLength="1" stroke-dasharray="{share} 2"/>
  <path
    class="capsule"
    d={@route}
    pathLength="1"
    stroke-dasharray="0 2"
    stroke-dashoffset={-share}
  />
}
