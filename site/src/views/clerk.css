.note {
  display: grid;
  gap: 0.3rem;
  margin: 0.5rem 0 0;
  padding: 0.45rem 0.6rem;
  border-left: 3px solid var(--agreed);
  background: #fdeeb3;
  box-shadow: 0 1px 3px #0003;
  font-size: 0.78rem;
  line-height: 1.3;
}

.promise { margin: 0; }
ul { display: flex; flex-wrap: wrap; gap: 0 1rem; margin: 0; padding: 0; list-style: none; font-weight: 700; }
li { margin: 0; }
