const start = Plan(123, 404, 52, 21, 11, 382)

test round_changes {
  // Each dial goes up or down to its nearest figure.
  start, Plan(286, 162, 149, 42, -187, 379)  => Plan(290, 160, 150, 40, -190, 380)
  start, Plan(-284, 163, -27, -43, 184, 377) => Plan(-280, 165, -25, -45, 180, 375)

  // Halves go away from zero.
  start, Plan(85, 404, 52, 21, -135, 382)    => Plan(90, 404, 52, 21, -140, 382)
  start, Plan(-5, 404, 52, 21, 5, 382)       => Plan(-10, 404, 52, 21, 10, 382)

  // The ends of the dials are round figures too.
  start, Plan(395, 598, 298, 88, 695, 598)   => Plan(400, 600, 300, 90, 700, 600)
  start, Plan(-395, 62, -198, -88, -695, 62) => Plan(-400, 60, -200, -90, -700, 60)

  // Only a dial that changes is rounded, even if that turns it the other way.
  start, start                               => start
  start, Plan(124, 404, 52, 21, 11, 382)     => Plan(120, 404, 52, 21, 11, 382)
}
