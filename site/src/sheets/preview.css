.preview {
  max-width: max(calc((100dvh - 8.5rem) * var(--map-shape)), 44rem);
  margin-inline: auto;
}

.preview :global(.zoomable-frame) { border: none; background: none; }

footer {
  display: flex;
  flex-wrap: wrap;
  align-items: center;
  justify-content: space-between;
  gap: 0.5rem 1rem;
  padding: 0.6rem 0.4rem;
}

footer p { flex: 1 1 18rem; font: italic 1.05rem / 1.2 var(--font-heading); }
