import ./plan { Plan }

// The first round's loop is at its closest with an exit at tick -28, and closes from there to -8.
fn postmark_at(exit_tick: i8, is_assisted: Bool) -> Postmark {
  plan = Plan { ..Round.front_counter.puzzle.first_plan, exit_tick }
  award(:front_counter, Attempt { plan, is_assisted }) else panic("the loop isn't closed")
}

test "the best postmark is kept, whichever came first" {
  ranked = [
    postmark_at(-28, false), postmark_at(-8, false), postmark_at(-28, true), postmark_at(-8, true),
  ]
  (first, second) = (each(0..4), each(0..4))
  var progress = Progress()
  progress.collect(ranked[first])
  progress.collect(ranked[second])
  expect progress.postmark(:front_counter) == some(ranked[min(first, second)])
  expect progress.postmark(:express_lane) is none
}

test "a saved attempt that doesn't close its loop is no postmark" {
  var progress = Progress()
  progress.best[:front_counter] = first_draft(:front_counter).attempt()
  expect progress.postmark(:front_counter) is none
}
