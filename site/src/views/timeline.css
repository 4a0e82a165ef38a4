.timeline {
  display: grid;
  grid-template-columns: auto minmax(0, 1fr);
  align-items: center;
  gap: 1.75rem;
  padding: 0.4rem 4.6% 0;
}

button {
  width: 7.5rem;
  height: 3.25rem;
  font: 700 1.15rem var(--font-heading);
  box-shadow: 0 3px 0 #6d1612;
}

svg { overflow: visible; }
.timeline > svg { width: 100%; height: 86px; }
text { fill: var(--moonlight); font-size: 12px; text-anchor: middle; dominant-baseline: central; }
.rule { stroke: #fff2; }
.span line { stroke: var(--tint); stroke-width: 16; }
.span text { fill: white; text-anchor: end; }
.knock { stroke: white; stroke-width: 8; stroke-linecap: round; stroke-dasharray: 0 44; }
.jump { fill: none; stroke: var(--brass); stroke-width: 2; stroke-linecap: round; }
.jump text { fill: var(--brass); stroke: none; text-anchor: start; }
.now { stroke: white; stroke-width: 2; }

@media (max-width: 34rem) {
  .timeline { gap: 1rem; padding-left: 0; }
  button { width: 5.75rem; padding-inline: 0.25rem; font-size: 1rem; }
  text { font-size: 10px; }
}
