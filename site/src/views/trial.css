header { display: flex; flex-wrap: wrap; align-items: center; justify-content: space-between; gap: 0.5rem }
h2 { margin: 0 }

.samples { display: grid; grid-template-columns: repeat(auto-fill, minmax(9.5rem, 1fr)); gap: 0.4rem }

.sample {
  display: grid;
  align-content: start;
  justify-items: start;
  justify-content: start;
  gap: 0.1rem;
  padding: 0.4rem 0.55rem;
  border: 1px dashed var(--border);
  border-radius: var(--radius);
  color: var(--muted-foreground);
  line-height: 1.2;
  text-align: start;
}

.sample:not(.fits) :global(.figures) { opacity: 0.45 }
.sample.fits { border-style: solid; color: var(--foreground) }
.sample[aria-pressed=true] { border: 1px solid var(--ring); background: var(--selected) }

b { font-size: 0.85rem }
small { display: flex; align-items: center; gap: 0.2rem; font-size: 0.72rem }
.fits small { color: var(--success) }

/* On a phone the plan comes first, and the parties scroll beneath it so that it stays in sight. */
@media (width < 54rem) {
  .trial { order: -1 }
  .trial h2 { font-size: 1.1rem }
  .samples { grid-template-columns: none; grid-auto-columns: 7.75rem; grid-auto-flow: column; overflow-x: auto; padding-bottom: 0.4rem }
}
