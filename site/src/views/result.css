header { display: flex; flex-wrap: wrap; justify-content: space-between; gap: 0.5rem }

.picture {
  --thumbnail-width: 2.4rem;
  --thumbnail-height: 1.4rem;
  display: grid;
  grid-template-columns: 1.7rem var(--thumbnail-width);
  align-items: center;
  height: var(--thumbnail-height);
}
