.album { --dialog-width: 58rem; }

ul {
  display: flex;
  flex-wrap: wrap;
  justify-content: center;
  gap: 1.25rem;
  margin: 1rem 0 0;
  padding: 0;
  list-style: none;
}

li { display: grid; width: 16.5rem; margin: 0; aspect-ratio: 470 / 216; }

.space {
  display: grid;
  place-items: center;
  border: 2px dashed #c9bb98;
  border-radius: 10px;
  color: var(--muted-foreground);
  font: italic 1.1rem var(--font-heading);
}
