.desk { max-width: 96rem; margin: auto; padding: 0 clamp(0.75rem, 2vw, 1.5rem) 3rem }

.masthead { display: flex; flex-wrap: wrap; align-items: center; gap: 0.5rem 2rem; padding-block: 0.9rem 0.4rem }
h1 { margin: 0; display: flex; align-items: center; gap: 0.5rem; color: var(--primary-text); font-size: 1.5rem }
h1 :global(svg) { width: 1.6rem; height: 1.6rem }

.inn-name { display: flex; align-items: center; gap: 0.6rem; color: var(--muted-foreground); white-space: nowrap }
.inn-name input { width: 16rem }

.steps { margin-bottom: 0.9rem }
.step { font-size: 1rem }
.steps .badge { box-shadow: 0 0 0 1px var(--warning-mark) }
.panel { min-width: 0; margin: 0; padding: 0 }

main { display: grid; gap: 1rem; align-items: start }

@media (width >= 75rem) {
  main:has(> :global(aside)) { grid-template-columns: minmax(0, 1fr) 17.5rem }
}

@media (width < 48rem) {
  .masthead { column-gap: 0 }
  h1 { font-size: 1.25rem }
  .inn-name { order: 1; width: 100% }
  .inn-name input { flex: 1; width: 0 }
}
