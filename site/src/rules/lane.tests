import ./sample { corridor, perfect }

test "the lane runs back from the inlet for two seconds" {
  lane = Lane(corridor, Plan { ..perfect, exit_tick: 50, exit_place: 20, exit_speed: 300 })
  expect lane.points() == [Vector(900.0, 290.0), Vector(300.0, 290.0)]
  expect lane.position_at(2.0) == some(Vector(750.0, 290.0))
  expect lane.position_at(0.4) is none and lane.position_at(2.6) is none
}
