.note {
  display: grid;
  gap: 0.3rem;
  margin: 0.5rem 0 0;
  padding: 0.45rem 0.6rem;
  border-left: 3px solid var(--agreed);
  background: #fdeeb3;
  box-shadow: 0 1px 3px #0003;
  font-size: 0.78rem;
  line-height: 1.3;
}

.offer { grid-template-columns: minmax(0, 1fr) auto; }
.answers { display: grid; grid-area: 1 / 2 / 3; align-content: center; gap: 0.15rem; }
.promise { margin: 0; }

ul {
  display: flex;
  flex-wrap: wrap;
  gap: 0 0.6rem;
  margin: 0;
  padding: 0;
  list-style: none;
  font-size: 0.75rem;
  font-weight: 700;
}

li { margin: 0; }
