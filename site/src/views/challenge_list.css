aside { --gap: 0.6rem; outline: none }
h2 { display: flex; align-items: center; min-height: 3.1rem; margin: 0; font-size: 1.35rem }

.note {
  display: grid;
  gap: 0.4rem;
  padding: 0.7rem 0.8rem;
  border: 1px solid color-mix(in srgb, var(--warning-mark) 35%, transparent);
  border-radius: var(--radius);
  background: var(--warning-soft);
  overflow-wrap: anywhere;
}

.title { display: flex; justify-content: space-between; gap: 0.3rem; background: none; font-weight: 600; line-height: 1.3; text-align: start }
.title:hover { text-decoration: underline }
small { color: var(--muted-foreground); line-height: 1.35 }

.row { --gap: 0.35rem }
.fix { max-width: 100%; height: auto; border: 1px solid var(--warning-mark); background: var(--card); white-space: normal }
.fix:hover { background: var(--accent) }

.settled { border-color: color-mix(in srgb, var(--success-mark) 35%, transparent); background: var(--success-soft) }
.settled p { display: flex; align-items: center; gap: 0.4rem; margin: 0 }

.reminder {
  position: sticky;
  bottom: 0.75rem;
  display: flex;
  margin: 0.5rem 0 0 auto;
  border: 1px solid var(--warning-mark);
  background: var(--warning-soft);
  box-shadow: 0 2px 10px #0003;
  font-weight: 600;
}

@media (width >= 75rem) {
  .reminder { display: none }
}
