// Checks the solved-for collisions against a slow model that moves the parcels in tiny steps.
import ./plan { Dial }
import ./rounds { Round }

// A collision and then a graze on the end of a rail magnify the error of one step some 400 times.
const step = 0.000002

data Disc { position: Vector, velocity: Vector }

fn Disc.is_on_floor(self) -> Bool { 0.0 <= @position.x <= 900.0 and 0.0 <= @position.y <= 540.0 }

fn Disc.advance(edit self, bumpers: [Bumper]) {
  @position += @velocity * step
  for bumper in bumpers {
    away = @position - bumper.nearest_point(@position)
    if away.length() < bumper.radius + 30.0 and away.dot(@velocity) < 0.0 {
      @velocity -= away * (2.0 * away.dot(@velocity) / away.dot(away))
    }
  }
}

fn collide(edit a: Disc, edit b: Disc) {
  between = b.position - a.position
  closing = (a.velocity - b.velocity).dot(between)
  if between.length() < 60.0 and closing > 0.0 {
    a.velocity -= between * (closing / between.dot(between))
    b.velocity += between * (closing / between.dot(between))
  }
}

// How the thrown parcel leaves the floor.
fn step_through(room: Room, plan: Plan) -> Motion {
  (throw, exit) = (room.throw(plan), room.exit(plan))
  var younger = Disc { position: throw.position, velocity: throw.velocity }
  var older = Disc { position: exit.position, velocity: exit.velocity }
  var time = min(0.0, exit.time)
  while time < 6.0 and younger.is_on_floor() {
    (is_thrown, is_out) = (time >= 0.0, time >= exit.time and older.is_on_floor())
    if is_thrown { younger.advance(room.bumpers) }
    if is_out { older.advance(room.bumpers) }
    if is_thrown and is_out { collide(edit younger, edit older) }
    time += step
  }

  Motion { time, position: younger.position, velocity: younger.velocity }
}

test "each round's loop, and the plans around it, end as they do in tiny steps" {
  set_time_limit(2m)
  puzzle = each(Round.all).puzzle
  for plan in [puzzle.known_loop] + Dial.all.map(dial => puzzle.known_loop.nudged(dial, 8)) {
    (solved, stepped) = (puzzle.room.play(plan).younger.end(), step_through(puzzle.room, plan))
    expect solved.time.is_near(stepped.time, 0.01)
    expect solved.position.distance_to(stepped.position) < 1.0
    expect solved.velocity.distance_to(stepped.velocity) < 1.0
  }
}
