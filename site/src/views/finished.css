.listing { max-width: 72rem; margin: auto; border: 1px solid var(--border); border-radius: 1rem; background: var(--card); overflow-wrap: anywhere }

header {
  display: flex;
  flex-wrap: wrap;
  align-items: end;
  justify-content: space-between;
  gap: 1rem;
  padding: clamp(1rem, 3vw, 2rem);
  border-radius: 1rem 1rem 0 0;
  background: #1d474c;
}

header :is(h2, p) { color: #fdf6e7 }
h2 { font-size: clamp(1.8rem, 5vw, 2.6rem) }
h3 { margin: 0 0 0.4rem; font-size: 1.6rem }

section { padding: clamp(1rem, 3vw, 2rem) }
section + section { border-top: 1px solid var(--border) }
section :global(td) { flex-basis: 100%; vertical-align: middle }
ul { padding-inline-start: 1.1rem }

.entry { display: grid; gap: 1rem 2.5rem; break-inside: avoid }
.sleeps { font-size: 0.95rem; font-weight: 600 }
.blurb { margin-block: 0.75rem; font-family: var(--font-heading); font-size: 1.15rem; font-style: italic; white-space: pre-line }
.caveat { margin-block: 0.75rem; font-weight: 600 }

.gallery { display: flex; flex-wrap: wrap; gap: 0.75rem; place-content: start center; align-items: start }
.picture { display: block; width: calc(50% - 0.4rem); padding: 0; background: none; cursor: zoom-in; text-align: center }
.picture:first-child { width: 100% }
.picture :global(.plan) { max-height: 16rem; margin-bottom: 0.2rem }

/* A bed's label is enlarged, and is left to the close-up if it would still be drawn under 10px. A
   plan is `--across` by `--down` units, each of which is drawn `--scale` long. */
.picture { container-type: inline-size }
.picture :global(.caption) {
  --scale: min(100cqw / var(--across), 16rem / var(--down));
  font-size: clamp(0px, (13 * var(--scale) - 10px) * 1e6, 13px);
}

@media (width >= 54rem), print {
  .entry { grid-template-columns: 2fr 3fr }
  .entry:not(.two-rooms) .picture + .picture { width: calc(33.3% - 0.5rem) }
}

@media print {
  .listing { border: 0 }
  header { background: none }
  header :is(h2, p) { color: inherit }
}
