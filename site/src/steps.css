.opening, .ending { font-style: italic; }
.ending { color: var(--red-ink); font-weight: 700; }

.steps {
  margin: 0.4em 0;
  padding: 0;
  list-style: none;
  counter-reset: step;
}

li {
  position: relative;
  margin: 0;
  padding: 0.28em 0.2em 0.28em 2em;
  break-inside: avoid;
  counter-increment: step;
}

li::before {
  content: counter(step);
  position: absolute;
  left: 0.2em;
  margin-top: 0.05em;
  width: 1.7em;
  border-radius: 1em;
  background: var(--red-ink);
  color: #fbefd0;
  font-size: 0.8em;
  font-weight: 700;
  line-height: 1.7;
  text-align: center;
}

/* The box sets it apart where there's no color. */
.warning {
  display: inline-block;
  max-width: 100%;
  margin-top: 0.1em;
  padding: 0 0.35em;
  border: 2px solid;
  border-radius: 0.25em;
  color: var(--red-ink);
  font-weight: 700;
  overflow-wrap: anywhere;
}

.rowed::before { background: var(--sea-ink); }
.done { opacity: 0.6; }
.done::before { content: "✓"; background: #4f6b2a; }
