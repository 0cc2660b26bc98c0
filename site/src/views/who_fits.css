.party { display: grid; grid-template-columns: 3.6rem auto; align-items: center }

.matches { --gap: 0.3rem }
.matches button { max-width: 100%; height: auto; background: var(--success-soft); color: var(--success); cursor: zoom-in; white-space: normal }
.matches button:hover { text-decoration: underline }
.near-miss { flex-basis: 100% }

/* The listing lets any word break, and on paper the rooms would then squeeze this column. */
@media print {
  .party { overflow-wrap: normal }
}
