.masthead { display: flex; flex-wrap: wrap; align-items: center; gap: 0.5rem 1.5rem; padding-block: 0.9rem 0.4rem }

h1 { display: flex; align-items: center; gap: 0.5rem; margin: 0; color: var(--primary-text); font-size: 1.5rem }
h1 :global(svg) { width: 1.6rem; height: 1.6rem }

.inn-name { display: flex; align-items: center; gap: 0.6rem; color: var(--muted-foreground); white-space: nowrap }
.inn-name input { width: 14rem }
.invitation { margin: 0; color: var(--muted-foreground) }
.tools { display: flex; margin-inline-start: auto }

@media (width < 60rem) {
  .masthead { column-gap: 0 }
  h1 { font-size: 1.25rem }
  .inn-name, .invitation { order: 1; width: 100% }
  .inn-name input { flex: 1; width: 0 }
}
