.legend {
  display: flex;
  flex-wrap: wrap;
  justify-content: center;
  gap: 0.35rem 1.5rem;
  margin: 0.75rem 0 0;
  padding: 0;
  color: var(--moonlight);
  font-size: 0.8rem;
}

.legend li { display: flex; align-items: center; gap: 0.4rem; margin: 0; }
.legend svg { width: 30px; border-radius: 3px; background: #dfc190; fill: none; stroke-width: 1.5; }
.stripe { stroke: #f6ecd6; stroke-width: 10; }
.ring { stroke: var(--agreed); stroke-dasharray: 3 1.7; }
.arrow { stroke: var(--younger); }
.advice { stroke: var(--agreed); stroke-width: 2; }
.dashes { stroke: var(--tint); stroke-dasharray: 6 3; }
