.door-row { display: grid; gap: 0.3rem; padding: 0.5rem 0.75rem 0.75rem; border: 1px solid var(--border); border-radius: var(--radius) }
.shown { border-color: var(--ring); background: var(--selected) }

header { display: flex; align-items: center }
.choice { flex: 1; padding-block: 0.3rem; background: none; font-weight: 600; text-align: start; overflow-wrap: anywhere }

.new-door { flex-direction: row; padding-block: 0.9rem; border-block: 1px solid var(--border) }
.new-door button { width: 100% }
