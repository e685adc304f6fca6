.adding {
  display: flex;
  flex-flow: row wrap;
  align-items: center;
  gap: 0 0.35rem;
  max-width: none;
}

.draft { flex: 1 1 12rem; width: auto }

p { flex-basis: 100%; font-size: 0.85rem }

/* On a phone the form's buttons share a line with the one that follows it. */
@media (width < 40rem) {
  .adding { display: contents }
  .draft { flex-basis: 100% }
  p { order: 1 }
}
