.scroll {
  padding: clamp(1.2rem, 4vw, 2.6rem) clamp(1.3rem, 5vw, 3.4rem);
  border-radius: 0.4rem 0.9rem 0.3rem 0.7rem;
  outline: 4px double #43290fbb;
  outline-offset: clamp(-1.2rem, -2vw, -0.6rem);
  background:
    radial-gradient(circle at 88% 14%, #b9813a2e, transparent 22%),
    radial-gradient(circle at 14% 78%, #b9813a29, transparent 28%),
    #f3e2b6;
  box-shadow: inset 0 0 3.2rem #8a521899;
  color: var(--ink);
  font: 1.2rem / 1.35 var(--font-heading);
}

header {
  display: flex;
  flex-wrap: wrap;
  align-items: center;
  justify-content: center;
  gap: 0.4rem 1.6rem;
  margin-bottom: 1rem;
  padding-bottom: 0.8rem;
  border-bottom: 1px solid #43290f77;
  text-align: center;
}

header svg { flex: none; width: 6.5rem; height: 6.5rem; }
h2 { font: italic 700 clamp(1.5rem, 4vw, 2.2rem) / 1.15 var(--font-heading); overflow-wrap: anywhere; }
.tally { color: inherit; font-size: 1.1rem; font-style: italic; }
.long { columns: 2 19rem; column-gap: 2.4rem; }
.small-print { margin-top: 1.2rem; font-size: 0.95rem; text-align: center; }
.snag { padding-block: 2rem; text-align: center; }
.printout { display: none; }

@media print {
  .printout { display: block; print-color-adjust: exact; -webkit-print-color-adjust: exact; }
  .leaf + .leaf { break-before: page; }
  .leaf :global(.map) { max-height: 99vh; }

  /* Some PDF readers draw a blurred shadow as a solid block. */
  .scroll { min-height: 98vh; box-shadow: none; box-decoration-break: clone; }
}
