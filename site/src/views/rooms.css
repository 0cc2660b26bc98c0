.picker { display: flex; flex-wrap: wrap; align-items: center; gap: 0.5rem; margin-bottom: 1rem }
.picker :global(li) { padding: 0 0 0 0.3rem; gap: 0; border: 1px solid var(--border); border-radius: 2rem; background: var(--card) }
.picker :global(li:has(.choice[aria-pressed=true])) { border-color: var(--ring); background: var(--selected) }

.choice {
  display: block;
  max-width: 15rem;
  padding: 0.5rem 1rem 0.5rem 0.2rem;
  overflow: hidden;
  background: none;
  font-weight: 600;
  text-overflow: ellipsis;
  white-space: nowrap;
}
