.game {
  display: grid;
  grid-template-columns: minmax(0, calc((100dvh - 5.2rem) * var(--map-shape))) minmax(18rem, 22rem);
  grid-template-rows: auto minmax(0, 1fr);
  justify-content: center;
  align-items: start;
  gap: 0.5rem 1.1rem;
  height: calc(100dvh - 5rem);
}

.field { position: relative; grid-row: span 2; }
.notes { max-height: 100%; }

.helm {
  display: grid;
  grid-template-columns: auto 1fr;
  align-items: center;
  gap: 0.4rem 1rem;
}

.helm .stack { --gap: 0.4rem; }
.helm .stack button { width: 100%; }
.helm p { grid-column: 1 / -1; min-height: 1.4em; margin: 0; font: italic 1.05rem var(--font-heading); }
.helm .won { color: #f5c431; font-weight: 700; }

.compass {
  display: grid;
  grid-template: 2.7rem 3.6rem 2.7rem / 3rem 4.2rem 3rem;
  gap: 0.25rem;
  margin: 0;
  padding: 0;
  border: none;
}

.compass button {
  height: 100%;
  margin: 0;
  padding: 0;
  background: #cdb88a;
  color: var(--ink);
  font: 700 1.05rem var(--font-heading);
}

.compass button:hover:enabled { background: #fff3d1; }
.compass label { grid-area: 2 / 2; gap: 0; margin: 0; font-size: 0.8rem; text-align: center; }
.compass input { padding-inline: 0.3rem; font-size: 1.1rem; text-align: center; }
.snag { padding: 20dvh 1rem; font: italic 1.4rem var(--font-heading); text-align: center; }

@media (width < 52rem) {
  .game { grid-template: none / minmax(0, 1fr); height: auto; }
  .field { grid-row: auto; }
}
