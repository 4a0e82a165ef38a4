path { fill: none; stroke-linecap: round; stroke-linejoin: round; }
.shaft { stroke: var(--tint); stroke-width: 6; }
.knob { fill: var(--tint); stroke: white; stroke-width: 3; }
.chevron { stroke: white; stroke-width: 3; }
.delivery { fill: none; stroke: var(--younger); stroke-width: 2; }

.grip { fill: transparent; cursor: grab; transition: fill 0.15s; }
.grip:hover { fill: #fff4; }

/* A finger needs a larger target than a mouse does. */
@media (pointer: coarse) {
  .grip { stroke: transparent; stroke-width: 44; }
}
