.dials { display: grid; gap: 0.6rem; }
fieldset { display: block; min-width: 0; margin: 0; padding: 0; border: 0; }

legend {
  margin: 0 0 0.1rem;
  padding: 0;
  font: 700 1.05rem var(--font-heading);
  color: var(--tint);
}

.slider {
  display: grid;
  grid-template-columns: auto 5rem auto auto minmax(0, 1fr) auto;
  align-items: center;
  font-size: 0.8rem;
  white-space: nowrap;
}

label { font-size: inherit; font-weight: 400; }

.setting {
  width: calc(8ch + 0.7rem);
  height: 1.25rem;
  min-height: 0;
  padding: 0 0.2rem;
  border: 1px solid #ddd3bb;
  border-radius: 4px;
  background: #fffcf3;
  box-shadow: none;
  font: 1em var(--font-figures);
  text-align: end;
}

.setting:disabled { border-color: transparent; background: none; color: inherit; opacity: 1; }

button {
  display: grid;
  place-items: center;
  width: 1.5rem;
  height: 1.6rem;
  min-height: 0;
  color: var(--tint);
}

button:enabled:hover { background: #0001; }
button:disabled { opacity: 0.3; }

/* A pin lies on its side until it's pushed in. */
.pin { color: var(--muted-foreground); }
.pin :global(svg) { width: 0.9rem; height: 0.9rem; rotate: 45deg; }
.pin[aria-pressed=true] { color: var(--tint); }
.pin[aria-pressed=true] :global(svg) { fill: currentColor; rotate: none; }

.collides { --prospect: #e0b455; }
.goes_in { --prospect: #3c9d6c; }

/* The colors stop half a thumb short of each end, as the thumb's center does. */
.groove { position: relative; display: grid; align-items: center; }

.groove svg {
  position: absolute;
  left: 5px;
  width: calc(100% - 10px);
  height: 8px;
  border-radius: 4px;
  background: #ddd3bb;
}

.groove path { fill: var(--prospect); stroke: var(--prospect); vector-effect: non-scaling-stroke; }

.groove input {
  position: relative;
  width: 100%;
  height: 1.75rem;
  min-height: 0;
  margin: 0;
  appearance: none;
  background: none;
  cursor: pointer;
}

.groove input:disabled { --tint: #7d7565; opacity: 0.6; cursor: not-allowed; }
.groove input::-webkit-slider-runnable-track { height: 20px; background: none; }
.groove input::-moz-range-track { background: none; }

.groove input::-webkit-slider-thumb {
  appearance: none;
  box-sizing: border-box;
  width: 10px;
  height: 20px;
  margin: 0;
  border: 2.5px solid var(--tint);
  border-radius: 4px;
  background: #fff4;
  box-shadow: none;
}

.groove input::-moz-range-thumb {
  box-sizing: border-box;
  width: 10px;
  height: 20px;
  border: 2.5px solid var(--tint);
  border-radius: 4px;
  background: #fff4;
  box-shadow: none;
}

.key {
  display: flex;
  justify-content: center;
  gap: 1rem;
  margin: -0.4rem 0 0;
  font-size: 0.75rem;
  color: var(--muted-foreground);
}

.key span::before {
  content: "";
  display: inline-block;
  width: 1rem;
  height: 8px;
  margin-right: 0.35rem;
  border-radius: 4px;
  background: var(--prospect);
}

/* On a phone or a tall screen, each slider gets a line of its own, and so a finer touch. */
@media (max-width: 30rem), (min-width: 56rem) and (min-height: 49rem) {
  .slider { grid-template-columns: auto minmax(0, 1fr) auto; }
  label { grid-area: 1 / 2 / 2 / 4; justify-self: start; }
  .setting { grid-area: 1 / 2 / 2 / 4; justify-self: end; }
  .pin { height: 1.5rem; }
  .pin, label, .setting { margin-block: -0.1rem -0.3rem; }
}

@media (pointer: coarse) {
  button { width: 2rem; height: 2rem; }
  .groove input { height: 2rem; }

  /* A phone would zoom in on a field whose writing is any smaller. */
  .setting { height: 1.5rem; font-size: 1rem; }
}
