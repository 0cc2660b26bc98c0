@import "stet/look";

@palette { color: #1f5f66; gray: warm }

:root {
  --font-heading: "Iowan Old Style", "Palatino Linotype", Palatino, Georgia, "Liberation Serif", serif;
  --radius: 10px;
  --linen: light-dark(#f7f2e9, #171615);
}

body { background: var(--linen) }
h2, h3 { font-family: var(--font-heading) }

/* Guests are colored by the bed that they need, in the plans and in the age bands alike. */
.need-crib { --need: #bf4a78 }
.need-low_bed { --need: #b3611a }
.need-any_bed { --need: #37804f }
.need-full_bed { --need: #7557b0 }
.adult { --need: #35608a }

/* Each step has its questions on one side, and what follows from them on the other. */
.bench { display: grid; grid-template-columns: minmax(0, 24.5rem) minmax(0, 1fr); gap: 1rem; align-items: start }
.card { padding: 1rem; --gap: 0.75rem }
.card h2 { font-size: 1.35rem }

.pair { display: flex; flex-wrap: wrap; align-items: end; gap: 0.6rem }
.grow { flex: 1 1 8rem; min-width: 0 }

@media (width < 54rem) {
  .bench { grid-template-columns: minmax(0, 1fr) }
}

@media print {
  body { background: none }
  .screen-only { display: none !important }
}
