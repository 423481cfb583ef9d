@import "stet/look";

@palette { color: #d9a441; gray: warm }

:root {
  --font-heading: "Iowan Old Style", "Palatino Linotype", Palatino, Georgia, serif;

  /* These match drawing/ink.stet and drawing/parchment.stet. */
  --ink: #43290f;
  --red-ink: #a32817;
  --sea-ink: #2b4d4b;
  --map-shape: 1.317;
}

.desk {
  min-height: 100dvh;
  padding: 0 1rem 0.5rem;
  background: radial-gradient(ellipse at 45% 35%, #46301e, #1f150d 85%);
  color: #f1e4c6;
}

.masthead {
  display: flex;
  flex-wrap: wrap;
  align-items: center;
  justify-content: space-between;
  gap: 0.4rem 1.5rem;
  padding-block: 0.7rem;
}

.masthead h1 {
  color: #ecc873;
  font: italic 700 1.6rem var(--font-heading);
}

.map {
  display: block;
  width: 100%;
  height: auto;
}
