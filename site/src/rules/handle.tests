import ./rounds { Round }

test "a handle that's put back where it was changes nothing" (
  handle: Handle,
  round: Round,
  plan: Plan,
) {
  room = round.puzzle.room
  expect handle.moved(room, plan, handle.position(room, plan)) == plan
}
