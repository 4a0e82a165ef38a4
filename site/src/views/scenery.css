.seams { fill: none; stroke: #a57c42; stroke-opacity: 0.22; }
.gutter { fill: #0a1120; stroke: #2b3a57; stroke-width: 2; }
.counter { fill: var(--younger); fill-opacity: 0.09; stroke: var(--younger); stroke-opacity: 0.25; }

text { text-anchor: middle; dominant-baseline: central; font: 700 20px var(--font-heading); }

.bumper path { stroke-linecap: round; }
.bumper text { fill: var(--brass); letter-spacing: 2px; }
.shadow { stroke: #3b250a44; }
.rubber { stroke: #1f3a33; }
.trim { stroke: var(--brass); }
.cap { fill: #2c5649; }
.fluting { fill: none; stroke: #1f3a33; stroke-width: 12; stroke-dasharray: 1; }

.tube path { fill: none; stroke-linejoin: round; }
.casing { stroke: #97762f; stroke-width: 26; }
.glass { stroke: #1b2c48; stroke-width: 20; }
.current { stroke: #7fb2e566; stroke-width: 4; stroke-linecap: round; stroke-dasharray: 0 18; }

.hood { fill: var(--brass); stroke: #7b5c1c; stroke-width: 2; stroke-linejoin: round; }
.lip { stroke-width: 12; }
.inlet .lip { stroke: var(--younger); }
.outlet .lip { stroke: var(--older); }
.plate { fill: #3a2a08; letter-spacing: 1px; }
