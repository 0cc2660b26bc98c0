.desk { max-width: 96rem; margin: auto; padding: 0 clamp(0.75rem, 2vw, 1.5rem) 2rem; outline: none }

.steps { margin-bottom: 0.9rem }
.step { font-size: 1rem }
.steps .badge { box-shadow: 0 0 0 1px var(--warning-mark) }

main { display: grid; gap: 1rem; align-items: start }
.panel { min-width: 0; margin: 0; padding: 0 }
.next { display: flex; margin: 0.75rem 0 0 auto; color: var(--primary-text); font-weight: 600 }

@media (width >= 75rem) {
  main:has(> :global(aside)) { grid-template-columns: minmax(0, 1fr) 17.5rem }
}
