/* It lies over the floor, and lets the pointer through to the arrows. */
.verdict {
  position: absolute;
  inset: 0;
  display: grid;
  place-items: center;
  overflow: clip;
  pointer-events: none;
}

.rubber-stamp {
  display: grid;
  max-width: 85%;
  margin: 0;
  padding: 0.6rem 1.5rem 0.8rem;
  border: 6px double var(--younger);
  border-radius: 10px;
  outline: 6px solid var(--paper);
  background: var(--paper);
  box-shadow: 0 8px 30px #0008;
  color: var(--younger);
  text-align: center;
  rotate: -6deg;
  animation: stamp 0.22s ease-in, clear-away 0.5s 2.8s forwards;
}

.rubber-stamp strong {
  font: 700 clamp(1.5rem, 4vw, 2.75rem) var(--font-figures);
  letter-spacing: 0.1em;
  text-transform: uppercase;
}

@keyframes clear-away { to { opacity: 0; } }
