.shadow { fill: #2a170455; }
.wrapping { fill: #c4935a; stroke: var(--tint); stroke-width: 6; }
.postage { fill: var(--tint); stroke: white; stroke-width: 1.5; }
.string { fill: none; stroke: #fff8e6; stroke-width: 2; stroke-linecap: round; }
.cancellation { fill: none; stroke: var(--night); stroke-width: 1.3; }
.outline { fill: var(--tint); fill-opacity: 0.16; stroke: var(--tint); stroke-width: 2; }
