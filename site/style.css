@import "stet/look";

@palette { color: #b92f28; gray: warm }

:root {
  --night: #131d31;
  --moonlight: #c3cde0;
  --paper: #faf3e1;
  --brass: #dcb45c;
  --younger: #c2302a;
  --older: #1f5bb5;
  --agreed: #17734a;
  --font-heading: "Iowan Old Style", "Palatino Linotype", Palatino, Georgia, serif;
  --font-figures: ui-monospace, Menlo, Consolas, "Liberation Mono", monospace;
  --radius: 6px;
}

/* Whatever belongs to one of the two parcels is drawn in its tint. */
.younger { --tint: var(--younger); }
.older { --tint: var(--older); }

/* The writing grows with the floor on a large screen. */
html { font-size: max(100%, min(1.85vh, 1.1vw)); }

body {
  min-height: 100dvh;
  background: var(--night) radial-gradient(ellipse at 35% 45%, #223252, var(--night) 75%);
}

main {
  /* The floor is as wide as it can be while the whole room still fits the window's height. */
  --room-width: max(36rem, (100dvh - 15.5rem) * 1040 / 680);
  --form-width: 25.5rem;

  display: grid;
  grid-template-columns: minmax(0, 1fr);
  gap: 0.75rem;
  max-width: calc(var(--room-width) + var(--form-width) + 3.5rem);
  margin: 0 auto;
  padding: 0.75rem 1rem;
  background: none;
}

.office {
  display: grid;
  grid-template-columns: minmax(0, 1fr) var(--form-width);
  align-items: start;
  gap: 1.5rem;
  margin: 0;
  padding: 0;
}

.room hgroup {
  display: flex;
  align-items: center;
  gap: 0.25rem 1rem;
  min-height: 2.75rem;
  margin-bottom: 0.4rem;
}

.room h2 { flex: none; margin: 0; font: 700 1.35rem var(--font-heading); color: var(--brass); }
.room hgroup p { margin: 0; font-size: 0.95rem; line-height: 1.35; color: var(--moonlight); }

/* A finger on the floor can't scroll the page, so the floor never fills the screen. */
.scene { position: relative; max-width: calc(78svh * 1040 / 680); margin-inline: auto; }

/* Paper with the striped edge of an airmail envelope. */
.airmail {
  border: 6px solid transparent;
  border-radius: 6px;
  background:
    linear-gradient(var(--paper), var(--paper)) padding-box,
    repeating-linear-gradient(
      -45deg,
      var(--younger) 0 12px, var(--paper) 12px 20px, var(--older) 20px 32px, var(--paper) 32px 40px
    ) border-box;
  box-shadow: 0 10px 30px #0007;
}

dialog.airmail {
  width: var(--dialog-width, 32rem);
  max-width: calc(100vw - 1rem);
  overflow-x: hidden;
}

dialog.airmail h2 { margin: 0; font: 700 1.6rem var(--font-heading); }
dialog.airmail::backdrop { background: #0a1120aa; }

.stamped { margin: 1.25rem 0; animation: stamp 0.25s 0.2s ease-in backwards; }

@keyframes stamp { from { scale: 2; opacity: 0; } }

@media (prefers-reduced-motion: reduce) {
  @keyframes stamp { from { opacity: 0; } }
}

#assist { border: 1px solid #a9862f; background: #f0d58d; font-weight: 700; }
#assist:hover { background: var(--brass); }

.docket {
  display: grid;
  grid-template-columns: minmax(0, 1fr);
  gap: 0.7rem;
  padding: 0.75rem 0.85rem;
}

.toolbar { --gap: 0.25rem; }
.toolbar button:not(.icon) { padding-inline: 0.5rem; }

/* The chart goes between the floor and the plan if there's room, and otherwise under the floor. */
@media (min-width: 78rem) {
  main.charted {
    --form-width: 23.5rem;

    max-width: calc(var(--room-width) + 20rem + var(--form-width) + 3.5rem);
  }

  .charted .office {
    grid-template-columns: minmax(0, 1fr) 20rem var(--form-width);
    gap: 0.75rem;
  }
}

/* On a short screen, each slider shares its line with a pin and a figure. */
@media (min-width: 78rem) and (height < 49rem) {
  main { --form-width: 27.5rem; }
  main.charted { --form-width: clamp(25.5rem, 100vw - 58rem, 27.5rem); }
}

@media (56rem < width < 78rem) {
  .charted .office { grid-template-rows: auto 1fr; row-gap: 0.75rem; }
  .charted .docket { grid-area: 1 / 2 / 3; }
}

@media (max-width: 56rem) {
  main { padding-inline: 0.5rem; }
  .office { grid-template-columns: minmax(0, 1fr); gap: 0.75rem; }
  .room hgroup { flex-wrap: wrap; margin: 0; }
}

/* On a phone, the floor stays in sight while the sliders scroll under it. */
@media (max-width: 56rem) and (orientation: portrait) {
  html { scroll-padding-top: 66vw; }
  .office { display: flex; flex-direction: column; align-items: stretch; gap: 0.5rem; }
  .room { display: contents; }
  .scene { position: sticky; top: 0; z-index: 1; margin-inline: -0.5rem; background: var(--night); }
  .legend { order: 1; }
  body { background: var(--night); }
}

/* A phone's keyboard would cover the toast that gives a dial's range. */
@media (pointer: coarse) {
  .toasts:has([data-kind=info]) { --toasts-inset: 1rem 1rem auto auto; }
}
