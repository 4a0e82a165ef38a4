import ./rounds { Round }

test "a handle that's put back where it was changes nothing" (
  handle: Handle,
  round: Round,
  plan: Plan,
) {
  room = round.puzzle.room
  expect handle.moved(room, plan, handle.position(room, plan)) == plan
}

test "picking up a very short exit arrow doesn't turn it" {
  (room, plan) = (Round.return_to_sender.puzzle.room, Plan(0, 60, 0, 0, -585, 60))
  expect Handle.exit_arrow.moved(room, plan, Handle.exit_arrow.position(room, plan)) == plan
}
