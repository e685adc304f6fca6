.adding {
  display: flex;
  flex-flow: row wrap;
  align-items: center;
  gap: 0 0.35rem;
  max-width: none;
}

input { flex: 1 1 12rem; width: auto }

p { flex-basis: 100%; font-size: 0.85rem }
