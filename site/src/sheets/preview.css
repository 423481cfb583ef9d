.preview {
  max-width: max(calc((100dvh - 8.5rem) * var(--map-shape)), 44rem);
  margin-inline: auto;
}

/* The zoom buttons go in the footer's row, where they don't cover the map. */
.preview > :global(.zoomable) { margin-bottom: -3rem; padding-bottom: 3rem; }
.preview :global(.zoomable-frame) { border: none; background: none; }

footer {
  display: flex;
  flex-wrap: wrap;
  align-items: center;
  justify-content: space-between;
  gap: 0.5rem 1rem;
  padding: 0.5rem 8rem 0.5rem 0.4rem;
  pointer-events: none;
}

footer > * { position: relative; pointer-events: auto; }
footer p { flex: 1 1 14rem; margin: 0; font: italic 1.05rem / 1.2 var(--font-heading); }
