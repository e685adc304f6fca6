.drawer { display: grid; gap: 0.8rem }

header { display: flex; align-items: center; gap: 0.5rem }
h2 { flex: 1 }

.fields {
  --thumbnail-width: 2.6rem;
  --thumbnail-height: 2rem;
  display: grid;
  flex: 1;
  grid-template-columns: var(--thumbnail-width) minmax(0, 1fr) 6.4rem auto;
  align-items: center;
  justify-items: center;
  gap: 0.4rem;
}

input { width: 100% }
