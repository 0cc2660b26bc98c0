.ages { display: flex; align-items: end; gap: 2px; height: 6.5rem; padding: 0; border-bottom: 3px solid var(--border) }
.ages li { display: flex; flex: 1; flex-direction: column; align-items: center; gap: 2px; min-width: 0; margin: 0 }
.ages li::before { content: ""; width: min(1.1rem, 70%); aspect-ratio: 1; border-radius: 50%; background: var(--need) }

.ages span {
  display: grid;
  flex: 1;
  place-content: end center;
  width: min(2rem, 100%);
  border-radius: 0.8rem 0.8rem 0 0;
  background: var(--need);
  color: #fff;
  font-size: clamp(0.6rem, 2.4vw, 0.85rem);
  font-weight: 600;
}

.ages .gap::before, .ages .gap span { border: 2px dashed; background: none; color: var(--destructive) }
.ages .overlap::before, .ages .overlap span { background: repeating-linear-gradient(45deg, #c22 0 5px, #711 5px 10px) }

.bands { display: grid; gap: 0.5rem; outline: none }

.band {
  display: grid;
  grid-template-columns: 9rem minmax(0, 1fr) 3.6rem 14rem auto;
  align-items: center;
  gap: 0.4rem 0.75rem;
  --primary: var(--need);
  --ring: var(--need);
}

.years { border-radius: 1rem; background: var(--need); color: #fff; text-align: center }

@media (width < 48rem) {
  .band { grid-template-columns: minmax(0, 1fr) 3.4rem; padding-bottom: 0.75rem; border-bottom: 1px solid var(--border) }
  .band > :global([role=group]) { grid-area: 2 / 1 / 3 / 3 }
}
