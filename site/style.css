@import "stet/look";

@palette { color: #d9a441; gray: warm }

:root {
  --font-heading: "Iowan Old Style", "Palatino Linotype", Palatino, Georgia, serif;

  /* These match drawing/ink.stet and drawing/parchment.stet. */
  --ink: #43290f;
  --red-ink: #a32817;
  --sea-ink: #2b4d4b;
  --map-shape: 1.317;
}

.desk {
  min-height: 100dvh;
  padding: 0 1rem 0.5rem;
  background: radial-gradient(ellipse at 45% 35%, #46301e, #1f150d 85%);
  color: #f1e4c6;
}

.masthead {
  display: flex;
  flex-wrap: wrap;
  align-items: center;
  justify-content: space-between;
  gap: 0.4rem 1.5rem;
  padding-block: 0.6rem;
}

.masthead [role="tablist"] { border: none; box-shadow: none; }
.masthead [role="tab"] { font: 1.15rem var(--font-heading); }
[role="tab"][aria-selected="true"] { color: #ecc873; box-shadow: inset 0 -2px #ecc873; }
[role="tabpanel"]:not(.notes) { margin: 0; padding: 0; }

.masthead h1 {
  margin: 0;
  color: #ecc873;
  font: italic 700 1.6rem var(--font-heading);
}

/* A slip of paper beside the map. */
.notes {
  min-height: 8rem;
  padding: 0.8rem 0.9rem;
  overflow-y: auto;
  border-radius: 0.3rem;
  background: #f3e2b6;
  box-shadow: inset 0 0 1.6rem #a5702f66;
  color: var(--ink);
  font: 0.97rem / 1.3 var(--font-heading);
}

.map {
  display: block;
  width: 100%;
  height: auto;
}

@media (width < 46rem) {
  .desk { padding-inline: 0.5rem; }
  .masthead { column-gap: 0.5rem; }
  .masthead h1 { font-size: 1.35rem; }
  .masthead [role="tablist"] { order: 1; width: 100%; justify-content: space-around; }
}

@page { size: landscape; margin: 9mm; }

@media print {
  .desk { display: none; }
}
