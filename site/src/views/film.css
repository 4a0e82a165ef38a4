path { fill: none; stroke-linecap: round; stroke-linejoin: round; }
.trail { stroke: var(--tint); stroke-width: 5; stroke-opacity: 0.6; }
.rewinding ~ .trail { stroke: color-mix(in srgb, var(--tint), white); }
.flash { fill: none; stroke: white; stroke-width: 22; stroke-dasharray: 1.5 8.5; }

.past { fill: #0f3d8f; opacity: 0; transition: opacity 0.3s; }
.rewinding .past { opacity: 0.75; }

.clock {
  fill: #6b4317;
  opacity: 0.16;
  font: 700 150px var(--font-figures);
  word-spacing: -50px;
  text-anchor: middle;
  dominant-baseline: central;
}

.rewinding .clock { fill: white; opacity: 0.35; }

.wake { stroke: #7fc4ff; stroke-width: 12; stroke-opacity: 0.6; }
.capsule { stroke: #ffe9b8; stroke-width: 34; filter: drop-shadow(0 0 8px #7fc4ff); }
