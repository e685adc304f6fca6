.settings {
  display: flex;
  flex-wrap: wrap;
  align-items: center;
  gap: 0.4rem 1.4rem;
}

.measurement {
  display: grid;
  flex: 1 1 8.5rem;
  grid-template-columns: 1fr auto;
  align-items: center;
  gap: 0 0.25rem;
  font-size: 0.85rem;
}

.measurement label {
  display: flex;
  align-items: center;
  justify-content: space-between;
  gap: 0.4rem;
  font-size: inherit;
  white-space: nowrap;
}

.measurement label :global(input) {
  width: 3.2rem;
  height: 1.6rem;
  min-height: 0;
  padding: 0 0.3rem;
  font-variant-numeric: tabular-nums;
  text-align: right;
}

.measurement :global([type="range"]) {
  grid-column: 1 / -1;
  width: 100%;
  height: 1.4rem;
  min-height: 0;
}

.settings > label { font-size: 0.85rem }

@media (width >= 75rem) {
  .settings { margin-left: 0.6rem; padding-left: 1.2rem; border-left: 1px solid var(--border) }
}

@media (width < 75rem) {
  .settings { grid-column: 1 / -1; order: 2; width: 100% }
}
