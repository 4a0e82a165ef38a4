.chart { display: grid; gap: 0.4rem 1rem; padding: 0.4rem 0.5rem 0.6rem; font-size: 0.75rem; }
p { margin: 0; }

header { display: flex; align-items: center; gap: 0.25rem; }
header p { flex: 1; line-height: 1.1; text-align: end; }
h2 { margin: 0; font: 700 1.05rem var(--font-heading); white-space: nowrap; }
.own { white-space: nowrap; }

.choices { display: grid; grid-template-columns: repeat(2, minmax(0, 1fr)); gap: 0.35rem; }
label { gap: 0; font-size: inherit; }
select { width: 100%; min-height: 0; height: 1.9rem; padding-block: 0; font-size: 0.8rem; }
.segmented { grid-column: 1 / 3; width: auto; }
.segmented button { flex: 1; min-height: 1.6rem; }

.plot { display: grid; grid-template-columns: auto minmax(0, 1fr); gap: 0.15rem; }
.plot p { color: var(--muted-foreground); line-height: 1.2; text-align: center; }
.up { writing-mode: vertical-rl; rotate: 180deg; }
.across { grid-column: 2; }

.readout { position: relative; line-height: 1.35; font-variant-numeric: tabular-nums; }
.longest { visibility: hidden; }
#readout { position: absolute; inset: 0; }

/* Where the card lies under the floor and is wide, the cells go beside the rest. */
@media (min-width: 32rem) and (width < 78rem) {
  .chart { grid-template-columns: minmax(0, min(22rem, 48%)) minmax(0, 1fr); }
  .plot { grid-area: 1 / 1 / 5; align-self: start; }
}

/* On a phone, the whole card fits under the floor, which stays at the top. */
@media (width < 32rem) {
  .plot { justify-self: center; width: min(100%, max(17rem, 100svh - 66vw - 16rem)); }
}

@media (pointer: coarse) {
  select { font-size: 1rem; }
}
