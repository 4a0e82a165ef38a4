header { display: flex; flex-wrap: wrap; align-items: center; gap: 0.5rem; }
h1 { margin: 0; font-size: 1.7rem; font-weight: 700; color: var(--paper); }
button { color: var(--moonlight); }
button:hover { background: #fff2; }

p {
  flex: 1;
  margin: 0.3rem 0 0 0.5rem;
  color: var(--moonlight);
  font: italic 1rem var(--font-heading);
}

em { color: var(--brass); }

header :global([role=tablist]) { gap: 0.35rem; border: 0; box-shadow: none; overflow: visible; }

header :global([role=tab]) {
  position: relative;
  justify-content: center;
  width: 2.25rem;
  height: 2.25rem;
  min-height: 0;
  margin: 0;
  padding: 0;
  border: 1.5px dashed #66779a;
  border-radius: 50%;
  box-shadow: none;
  color: var(--moonlight);
  font: 700 1rem var(--font-figures);
}

header :global([role=tab][aria-selected=true]) {
  border: 1.5px solid var(--paper);
  background: var(--paper);
  color: var(--night);
}

.done {
  position: absolute;
  right: -5px;
  bottom: -5px;
  display: grid;
  padding: 2px;
  border-radius: 50%;
  background: var(--brass);
  color: var(--night);
}

.done :global(svg) { width: 12px; height: 12px; stroke-width: 4; }

@media (max-width: 68rem) {
  h1 { flex: 1; }
  p { order: 1; flex-basis: 100%; margin: -0.6rem 0 0; }
}

@media (max-width: 48rem) {
  header { column-gap: 0; }
  button { padding-inline: 0.3rem; font-size: 0.8rem; }
  h1 { font-size: min(1.5rem, 5.4vw); white-space: nowrap; }
  header :global([role=tablist]) { order: 1; justify-content: space-around; width: 100%; }
}
