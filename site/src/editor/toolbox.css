.toolbox {
  display: grid;
  gap: 0.7rem;
}

.group {
  display: grid;
  grid-template-columns: repeat(2, 3.7rem);
  gap: 0.25rem;
}

h2 {
  grid-column: 1 / -1;
  color: var(--muted-foreground);
  font: italic 0.95rem var(--font-heading);
}

.tool {
  display: grid;
  justify-items: center;
  gap: 0;
  padding: 0.3rem 0 0.2rem;
  border-radius: 0.35rem;
  background: #cdb88a;
  color: var(--ink);
  font-size: 0.75rem;
  text-align: center;
  white-space: nowrap;
}

.tool:hover { background: #e2cfa1; }

.tool[aria-pressed="true"] {
  background: #fff3d1;
  box-shadow: inset 0 0 0 3px var(--red-ink);
  font-weight: 700;
}

.tool.two-words { letter-spacing: -0.04em; }
.tool svg { width: 2.4rem; height: 2.1rem; }
.isle { fill: #f3e2b6; stroke: var(--ink); stroke-width: 1.4; }
.waves { fill: none; stroke: var(--sea-ink); stroke-width: 1.8; }
.dots { fill: none; stroke: var(--red-ink); stroke-width: 3.4; stroke-dasharray: 0 6; }
.cross { stroke: var(--red-ink); stroke-width: 3.4; }

@media (width < 68rem) {
  .toolbox {
    display: flex;
    flex-wrap: wrap;
    justify-content: center;
    gap: 0.25rem;
  }

  .group { display: contents; }
  h2 { display: none; }
  .tool { width: 3rem; }
  .tool.two-words { width: 3.6rem; }
  .tool svg { width: 2rem; height: 1.8rem; }
}
