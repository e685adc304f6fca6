#best { --own: var(--best) }
#best.trying { --own: var(--trying) }
#greedy { --own: var(--greedy) }

header {
  display: flex;
  justify-content: space-between;
  gap: 0 0.5rem;
}

h2, .total b { color: var(--own) }

.total {
  display: grid;
  align-content: start;
  text-align: right;
  white-space: nowrap;
}

.total b {
  font-size: 1.2rem;
  font-variant-numeric: tabular-nums;
  line-height: 1.25;
}

.total small {
  color: var(--muted-foreground);
  font-size: 0.8rem;
}

@media (width < 40rem) {
  header { flex-direction: column }
  .total { text-align: left }
}

/* The longest note wraps here. Leaving room for that keeps the two layouts level. */
@media (width < 26rem) {
  hgroup p { min-height: 2lh }
}
