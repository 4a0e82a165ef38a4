import ./sample { corridor, perfect }

// They touch while they're less than 60 cm off line. At 16 cm off, the parcel is knocked 10.9
// degrees aside and drifts 81 cm on its way to the mouth. At 17 it drifts 86, and at 18, 91.
test "a survey finds where the parcels collide, and where the parcel goes in" {
  stretches = survey(corridor, perfect, :exit_place)
  expect stretches == [
    Stretch { prospect: :goes_in, from: -90, to: -60, painted_to: -59 },
    Stretch { prospect: :collides, from: -59, to: -18, painted_to: -17 },
    Stretch { prospect: :goes_in, from: -17, to: 17, painted_to: 18 },
    Stretch { prospect: :collides, from: 18, to: 59, painted_to: 60 },
    Stretch { prospect: :goes_in, from: 60, to: 90, painted_to: 90 },
  ]
}

test "a dial that makes no difference has nothing to show" {
  expect survey(corridor, Plan { ..perfect, aim: 400, speed: 600 }, :exit_place).is_empty()
}
