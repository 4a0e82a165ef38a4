svg { display: block; overflow: visible; }
.cells { width: 100%; box-shadow: 0 0 0 1px #ddd3bb; }
.cells { user-select: none; -webkit-tap-highlight-color: transparent; }
.pickable { cursor: pointer; }
path { stroke: var(--paper); stroke-width: 0.06; pointer-events: none; }

.first_class { fill: var(--night); }
.star { fill: #ffd75e; stroke: none; }
.closed { fill: #0b4a4f; }
.dot { fill: white; stroke: none; }
.goes_in.shade-0 { fill: #23855a; }
.goes_in.shade-1 { fill: #42a173; }
.goes_in.shade-2 { fill: #68b98e; }
.goes_in.shade-3 { fill: #8fcfaa; }
.goes_in.shade-4 { fill: #b4e2c6; }
.jams { fill: #a85d86; }
.collides { fill: #e0b455; }
.nothing { fill: #ddd3bb; }
/* The paper shows through a blank cell, so its swatch has the chart's frame around it. */
.blank { fill: none; stroke: #ddd3bb; stroke-width: 0.08; }
.dimmed { fill: #6b675f; fill-opacity: 0.55; }
.middle { fill: none; stroke: var(--younger); stroke-width: 0.2; }
.cursor { fill: none; stroke: var(--night); stroke-width: 0.2; }

ul { display: flex; flex-wrap: wrap; gap: 0.1rem 0.7rem; margin: 0; padding: 0; list-style: none; }
li { display: flex; align-items: center; gap: 0.3rem; margin: 0; }
li svg { height: 0.8rem; }
