path { fill: none; stroke-linecap: round; stroke-linejoin: round; }
.lane { stroke: #fffdf5; stroke-opacity: 0.5; }
.course { stroke: var(--tint); stroke-width: 4; stroke-dasharray: 0 10; }
.advised { stroke: var(--agreed); stroke-width: 3; }
.tie { stroke: var(--night); stroke-width: 1.5; stroke-opacity: 0.5; }
.near-miss { opacity: 0.5; }
.due { fill: none; stroke: var(--agreed); stroke-width: 3; stroke-dasharray: 7 4; }
.preview { stroke: var(--tint); stroke-width: 4; stroke-dasharray: 16 10; }
