svg {
  display: block;
  width: 100%;
  color: var(--younger);
  fill: none;
  stroke: currentColor;
  stroke-width: 2.5;
  rotate: -4deg;
}

.assisted { color: var(--older); }

text {
  fill: currentColor;
  stroke: none;
  font: 700 17px var(--font-figures);
  letter-spacing: 2px;
  text-anchor: middle;
  text-transform: uppercase;
}

.small { font-size: 15px; letter-spacing: 0; }
.grade { font-size: 22px; }

.emblem { stroke-width: 26; stroke-linecap: round; stroke-linejoin: round; }
.emblem rect { fill: currentColor; fill-opacity: 0.12; stroke: none; }
.emblem circle { fill: currentColor; stroke: none; }
