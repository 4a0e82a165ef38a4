header { display: flex; flex-wrap: wrap; align-items: center; gap: 0.5rem 1.25rem; }
h1 { margin: 0 auto 0 0; font-size: 1.7rem; font-weight: 700; color: var(--paper); }
button { color: var(--moonlight); }
button:hover { background: #fff2; }
em { color: var(--brass); }

header :global([role=tablist]) { gap: 0.35rem; border: 0; box-shadow: none; overflow: visible; }

header :global([role=tab]) {
  position: relative;
  justify-content: center;
  width: 2.25rem;
  height: 2.25rem;
  min-height: 0;
  margin: 0;
  padding: 0;
  border: 1.5px dashed #66779a;
  border-radius: 50%;
  box-shadow: none;
  color: var(--moonlight);
  font: 700 1rem var(--font-figures);
}

header :global([role=tab][aria-selected=true]) {
  border: 1.5px solid var(--paper);
  background: var(--paper);
  color: var(--night);
}

.done {
  position: absolute;
  right: -5px;
  bottom: -5px;
  display: grid;
  padding: 2px;
  border-radius: 50%;
  background: var(--brass);
  color: var(--night);
}

.done :global(svg) { width: 12px; height: 12px; stroke-width: 4; }
