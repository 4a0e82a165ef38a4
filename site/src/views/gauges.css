section { display: grid; gap: 0.4rem; padding-top: 0.6rem; border-top: 1px dashed #b9ab8a; }
p, h3 { margin: 0; }
.summary { font: 700 1.05rem var(--font-heading); }
.closed .summary, .closed .mismatch { color: var(--agreed); }
.younger, .older { color: var(--tint); }

.gauges { display: grid; grid-template-columns: repeat(3, minmax(0, 1fr)); gap: 0.35rem; }

.gauge {
  padding: 0.35rem 0.1rem;
  border: 1px solid #ddd3bb;
  border-radius: var(--radius);
  background: #fffcf3;
  font-size: 0.75rem;
  font-variant-numeric: tabular-nums;
  line-height: 1.35;
  text-align: center;
  transition: background 0.2s, border-color 0.2s;
}

.gauge > svg { display: block; width: 100%; height: 3rem; }

h3 {
  display: flex;
  align-items: center;
  justify-content: center;
  gap: 0.2rem;
  height: 1.1rem;
  font-size: 0.8rem;
}

.within { border-color: var(--agreed); background: #eaf6e6; }
.within h3, .within .gap { color: var(--agreed); }
.gap { margin-top: 0.2rem; font-size: 0.82rem; font-weight: 700; }
.allowed { color: var(--muted-foreground); }

.target { fill: #3c9d6c33; stroke: var(--agreed); }
.axis { stroke: #0003; }
.center { fill: var(--older); }
.marker { fill: var(--younger); stroke: white; }

.total { display: flex; flex-wrap: wrap; gap: 0 0.6rem; font-size: 0.75rem; white-space: nowrap; }
.total .end { margin-left: auto; }
