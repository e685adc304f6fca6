.drawer { display: grid; gap: 0.8rem }

header { display: flex; align-items: center; gap: 0.5rem }
h2 { flex: 1 }

.fields {
  --thumbnail-width: 2.6rem;
  --thumbnail-height: 2rem;
  display: grid;
  flex: 1;
  grid-template-columns: var(--thumbnail-width) minmax(0, 1fr) 6.4rem 6.4rem auto;
  align-items: center;
  justify-items: center;
  gap: 0.4rem;
}

.fields :global(input) { width: 100% }

/* On a phone the proportions and the least height go under the name. */
@media (width < 40rem) {
  .fields { grid-template-columns: var(--thumbnail-width) repeat(2, minmax(0, 1fr)) auto }
  .fields > :global(input:first-of-type) { grid-column: span 2 }
  .fields > :global(input:nth-of-type(2)) { grid-column: 1 / span 2 }
  .fields > :global(input:last-of-type) { grid-column: span 2 }
  .fields > button { grid-area: 1 / 4 }
}
