// What the plan will do, chalked on the floor before anything is sent.
import ../charting
import ../game
import ../rules/floor
import ../rules/lane { Lane }
import ../rules/meeting { Pose }
import ../rules/track { Track }
import ./parcel { Age, Ghost }
import ./shapes { line_through, moved_to }

pub view Forecast() {
  live meeting = game.trial.meeting
  live lane = Lane(game.room, game.plan)

  <g clip-path="url(#floor)">
    <LaneStripe lane={@lane}/>
    if game.advice is :offered(offer) {
      <path class="advised" d={line_through(game.room.play(offer.plan).younger.points())}/>
    }
    <Course age={:older} track={@meeting.older}/>
    <Course age={:younger} track={@meeting.younger}/>
    for i, bump in @meeting.bumps key i { <Pair pose={bump} class="bump"/> }
    if @meeting.bumps.last() is some(bump) {
      <DueRing lane={@lane} time={bump.time}/>
    } else if @meeting.closest_pass() is some(pass) {
      <Pair pose={pass} class="near-miss"/>
    }
  </g>
}

pub view LaneStripe(lane: Lane) {
  <path class="lane" d={line_through(lane.points())} stroke-width={2.0 * floor.parcel_radius}/>
}

// Rings the place where the thrown parcel ought to be.
pub view DueRing(lane: Lane, time: F64) {
  if lane.position_at(time) is some(due) {
    <circle class="due" transform={moved_to(due)} r={floor.parcel_radius + 5.0}/>
  }
}

view Course(age: Age, track: Track) {
  <path class="course {age.name}" d={line_through(track.points())}/>
}

// Both parcels at one moment.
view Pair(pose: Pose, ...g) {
  <g ...>
    <path class="tie" d={line_through([pose.younger, pose.older])}/>
    <Ghost age={:older} at={pose.older}/>
    <Ghost age={:younger} at={pose.younger}/>
  </g>
}

// The paths of the chart's cell that's being pointed at.
pub view Preview() {
  if charting.pointed is some(cell) {
    meeting = game.room.play(cell.plan)
    <g clip-path="url(#floor)">
      <path class="preview older" d={line_through(meeting.older.points())}/>
      <path class="preview younger" d={line_through(meeting.younger.points())}/>
    </g>
  }
}
