// The exit time is set in the dial's steps, and compared in the chute's ticks.
expect Dial.exit_tick.unit.from_steps(chute.ticks_per_second) == 1.0
