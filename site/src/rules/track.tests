const rail = Bumper { from: Vector(300.0, 400.0), to: Vector(600.0, 400.0) }
const pillar = Bumper { from: Vector(700.0, 200.0), to: Vector(700.0, 200.0), radius: 40.0 }

fn slide_from(x: F64, y: F64, velocity: Vector) -> Track {
  slide(Motion { time: 0.0, position: Vector(x, y), velocity }, [rail, pillar])
}

fn corners(track: Track) -> List<(F64, F64)> {
  track.points().map(point => (point.x.round(), point.y.round()))
}

test "a parcel slides straight off the edge" {
  track = slide_from(100.0, 50.0, Vector(400.0, 0.0))
  expect corners(track) == [(100.0, 50.0), (900.0, 50.0)]
  expect track.end_time == 2.0
}

test "a slow parcel is still on the floor at closing time" {
  expect slide_from(100.0, 50.0, Vector(60.0, 0.0)).end().position == Vector(460.0, 50.0)
  expect slide_from(100.0, 50.0, Vector {}).end_time == 6.0
}

test "either flank of a rail is a mirror" {
  expect corners(slide_from(200.0, 160.0, Vector(200.0, 200.0)))[1] == (400.0, 360.0)
  expect corners(slide_from(300.0, 540.0, Vector(200.0, -200.0)))
    == [(300.0, 540.0), (400.0, 440.0), (500.0, 540.0)]
}

test "a pillar, or the end of a rail, sends a square hit straight back" {
  expect corners(slide_from(500.0, 200.0, Vector(300.0, 0.0)))
    == [(500.0, 200.0), (630.0, 200.0), (0.0, 200.0)]
  expect corners(slide_from(100.0, 400.0, Vector(300.0, 0.0)))
    == [(100.0, 400.0), (260.0, 400.0), (0.0, 400.0)]
}

test "a parcel passes just beyond the end of a rail" {
  expect slide_from(259.0, 100.0, Vector(0.0, 300.0)).turns.is_empty()
  expect slide_from(261.0, 100.0, Vector(0.0, 300.0)).turns.size == 1
}

test "a parcel keeps its speed, and never sinks into a bumper" {
  track = slide_from(560.0, 290.0, Vector(500.0, 0.0).turned(F64(each(0..360))))
  expect track.end().velocity.length().is_near(500.0, 1e-6)
  for step in 0..=100 {
    position = track.at(track.end_time * F64(step) / 100.0).position
    for bumper in [rail, pillar] {
      expect position.distance_to(bumper.nearest_point(position)) > bumper.radius + 29.999
    }
  }
}
