import ../rules/floor
import ../rules/rounds { Round }
import ../rules/vector { Vector }

test "no setting has a longer figure than the wordiest cell's" {
  dial = each(Dial.all)
  longest = units.setting(dial, wordiest_cell.plan.get(dial)).char_count()
  for setting in dial.low..=dial.high {
    expect units.setting(dial, setting).char_count() <= longest
  }
}

test "no corner of the floor is farther from a mouth than the wordiest cell's distance" {
  corner = Vector(each(0.0, floor.width), each(0.0, floor.height))
  for round in Round.all {
    expect round.puzzle.room.inlet.distance_to(corner) <= F64(longest_distance)
  }
}
