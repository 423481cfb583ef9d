.editor {
  display: grid;
  grid-template-columns: auto minmax(0, calc((100dvh - 8.5rem) * var(--map-shape))) minmax(18rem, 22rem);
  justify-content: center;
  align-items: start;
  gap: 1.1rem;
}

footer {
  display: flex;
  align-items: center;
  gap: 0.25rem;
  min-height: 3.2rem;
  padding-inline: 0.4rem;
}

footer p {
  flex: 1;
  margin: 0;
  font: italic 1.05rem / 1.2 var(--font-heading);
}

.slip { color: #ffb199; }

aside {
  display: flex;
  flex-direction: column;
  gap: 0.8rem;
  max-height: calc(100dvh - 5.2rem);
  padding-top: 0.3rem;
}

aside > :global([role="tablist"]) { flex: none; }

@media (width < 68rem) {
  /* The board takes every touch, so it has to leave some of the window free to scroll by. */
  .editor { grid-template-columns: minmax(0, 1fr); gap: 0.6rem; }
  .easel { justify-self: center; width: min(100%, max(24rem, (100dvh - 12rem) * var(--map-shape))); }
  aside { max-height: none; }
  footer { flex-wrap: wrap; justify-content: center; }
  footer p { flex-basis: 100%; min-height: 2.6rem; margin-top: 0.4rem; text-align: center; }
}
