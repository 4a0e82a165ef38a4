.already-mailed {
  fill: var(--older);
  stroke: var(--paper);
  stroke-width: 7;
  stroke-linejoin: round;
  paint-order: stroke;
  pointer-events: none;
}

path { stroke: var(--older); stroke-width: 3; }

/* A phone draws the floor at a third of its size, so this comes to 12 pixels or more. */
text { font: 700 40px var(--font-heading); dominant-baseline: central; }

@media (min-width: 68rem) and (min-height: 36rem) {
  text { font-size: 26px; }
}
