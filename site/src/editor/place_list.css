header {
  display: flex;
  align-items: center;
  gap: 0.6rem;
  margin-bottom: 0.5rem;
  font-style: italic;
}

button { flex: none; font-family: var(--font-sans); font-style: normal; }
ul { margin: 0; padding: 0; list-style: none; }

.place {
  display: grid;
  grid-template-columns: 1.9rem minmax(0, 1fr);
  align-items: center;
  column-gap: 0.4rem;
  margin: 0 0 0.2rem;
}

.place input {
  min-height: 2rem;
  padding-block: 0;
  border-color: #43290f33;
  background: #fff8e455;
  color: inherit;
  font: inherit;
}

.place small { grid-column: 2; color: var(--red-ink); }
.waiting { grid-template-columns: 1.9rem minmax(0, 1fr) auto; margin-bottom: 0.4rem; }
.waiting svg { grid-row: 1 / 3; opacity: 0.5; }
.waiting span { overflow-wrap: anywhere; }
.waiting button { grid-area: 1 / 3 / 3; }
.ground, .water { stroke: var(--ink); stroke-width: 1.2; }
.ground { fill: #e8c986; }
.water { fill: #a9bfae; }
