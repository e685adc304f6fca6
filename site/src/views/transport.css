section.panel {
  position: sticky;
  top: 0;
  z-index: 3;
  grid-template-columns: auto minmax(0, 1fr);
  align-items: center;
  gap: 0.3rem 1.2rem;
  padding-block: 0.5rem;
}

.controls {
  display: grid;
  grid-template-columns: 1fr auto;
  align-items: center;
  gap: 0.1rem 0.5rem;
}

.buttons { display: flex; grid-column: 1 / -1; align-items: center }
.buttons .primary { flex: 1 1 10.6rem; min-width: 10.6rem; margin-right: 0.4rem }
.buttons select { width: auto; margin-left: 0.4rem }

.controls :global([type="range"]) { width: 100%; height: 1.3rem; min-height: 0 }

.counter {
  min-width: 5.2rem;
  color: var(--muted-foreground);
  font-size: 0.8rem;
  font-variant-numeric: tabular-nums;
  text-align: right;
}

#caption { font-size: 1.05rem; line-height: 1.4 }

/* The caption keeps its height, so that the layouts below it hold still from step to step. */
@media (width < 62rem) {
  section.panel { grid-template-columns: minmax(0, 1fr) }
  #caption { min-height: 2lh; font-size: 0.95rem }
}

@media (width < 40rem) {
  #caption { min-height: 4lh; font-size: 0.9rem }
  .buttons .primary { flex-basis: 0; min-width: 0; padding-inline: 0.3rem }
  .buttons select { display: none }
}
