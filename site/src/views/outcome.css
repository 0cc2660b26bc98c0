.outcome { display: grid; gap: 0.6rem; margin: 0; --plan-height: min(15.5rem, 58vw) }

figcaption {
  display: flex;
  align-items: center;
  gap: 0.6rem;
  min-height: 3.2rem;
  margin: 0;
  padding: 0.25rem 0.8rem;
  border-radius: var(--radius);
  font-size: inherit;
}

.fits { background: var(--success-soft); color: var(--success) }
.refused { background: var(--destructive-soft); color: var(--destructive) }

.figures { display: inline-flex; flex: none; align-items: end; gap: 1px; height: 22px }

/* Each figure is a round head on a body that takes up the rest of its height. */
i { display: grid; grid-template-rows: 5px 1fr; justify-items: center; gap: 1px; height: 100% }
i::before, i::after { content: ""; background: var(--need, gray) }
i::before { width: 5px; border-radius: 50% }
i::after { width: 7px; border-radius: 3px 3px 1px 1px }

@media (prefers-color-scheme: dark) {
  .figures { filter: brightness(1.5) }
}
