.bed-kinds { display: grid; grid-template-columns: repeat(3, 1fr); gap: 0.4rem; padding: 0; list-style: none }

.bed-kinds li {
  display: grid;
  justify-items: center;
  margin: 0;
  padding: 0.4rem 0.1rem 0.1rem;
  border: 1px solid var(--border);
  border-radius: var(--radius);
  font-size: 0.8rem;
}

.bed-kinds li > svg { height: 2.1rem; opacity: 0.6 }
.bed-kinds li.present { border-color: var(--ring); background: var(--selected); font-weight: 600 }
.bed-kinds li.present > svg { opacity: 1 }
.bed-kinds li:not(.present) b { color: var(--muted-foreground); font-weight: 400 }

.tally { display: flex; align-items: center; gap: 0.4rem }
.remove { align-self: start; justify-self: start; color: var(--muted-foreground) }
