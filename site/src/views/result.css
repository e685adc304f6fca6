header { display: flex; flex-wrap: wrap; justify-content: space-between; gap: 0.5rem }

.picture {
  --thumbnail-width: 2.4rem;
  --thumbnail-height: 1.4rem;
  display: inline-grid;
  gap: 0.5rem;
  vertical-align: middle;
  grid-template-columns: 1.5rem var(--thumbnail-width);
  align-items: center;
  height: var(--thumbnail-height);
}
