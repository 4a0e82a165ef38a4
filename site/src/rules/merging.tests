import ./postmark { award }

const first = first_draft(:front_counter)

// Round 1's plans are told apart by their exit times.
fn plan_at(tick: Int) -> Draft { Draft { plan: first.plan.turned(:exit_tick, tick) } }

fn with_plan(tick: Int?) -> Progress {
  var progress = Progress()
  if tick is some(given) { progress.keep_draft(:front_counter, plan_at(given)) }
  progress
}

fn winning_tick(unsaved: Int?, stored: Int?, held: Int?, was_cleared: Bool) -> Int {
  backlog = Backlog { drafts: with_plan(unsaved).drafts, was_cleared }
  merged = after_failed_save(with_plan(stored), with_plan(held), backlog)
  merged.draft(:front_counter).plan.exit_tick
}

test winning_tick {
  1, 2, 3, false       => 1
  none, 2, 3, false    => 2
  none, none, 3, false => 3

  // The first plan's exit is at tick 50. It gives way only if storage has been cleared.
  none, 50, 3, false   => 50
  none, 50, 3, true    => 3
  none, 2, 3, true     => 2
}

test "a stored plan that can be read wins over the tab's, and the tab's fills a gap" {
  held = with_plan(3)
  readable = Pieces { open_round: none, drafts: [(:front_counter, plan_at(2))], postmarks: [] }
  expect after_damage(held, readable).draft(:front_counter) == plan_at(2)
  expect after_damage(held, Pieces { ..readable, drafts: [] }) == held
}

fn album(tick: Int) -> Progress {
  var progress = Progress()
  if award(:front_counter, plan_at(tick).attempt()) is some(earned) { progress.collect(earned) }
  progress
}

// The loop is closer at tick -28 than at -8, and isn't closed at 50.
test "each merge keeps the better postmark, whichever copy has it" {
  (one, other) = each((-28, -8), (-8, -28), (-28, 50), (50, -28))
  pieces = Pieces { open_round: none, drafts: [], postmarks: album(other).postmarks() }
  for merged in [
    after_damage(album(one), pieces),
    after_kill(album(one), album(other)),
    after_failed_save(album(one), album(other), Backlog {}),
  ] {
    expect merged.postmarks() == album(-28).postmarks() and merged.postmarks().size == 1
  }
}
