svg { width: 100%; overflow: visible }
.above { height: 38px }
.below { height: 18px; scale: 1 -1 }

path {
  fill: none;
  stroke-linecap: round;
  vector-effect: non-scaling-stroke;
}

.kept { stroke: var(--faint); stroke-width: 1.25 }
.chosen { stroke: var(--best); stroke-width: 2.5 }
.trying { stroke: var(--trying); stroke-width: 3 }
.greedy { stroke: var(--greedy); stroke-width: 2 }
.unfinished { stroke-dasharray: 3 5 }

.stops {
  position: relative;
  display: grid;
  grid-auto-flow: column;
  grid-auto-columns: minmax(0, 1fr);
  justify-items: end;
}

/* A stop is centered on the right edge of its picture's cell. */
.stop {
  width: auto;
  min-width: 24px;
  height: 19px;
  min-height: 0;
  padding: 0 6px;
  translate: 50%;
  border: 1px solid var(--faint);
  border-radius: 10px;
  background: var(--card);
  color: var(--muted-foreground);
  font-size: 11px;
  font-variant-numeric: tabular-nums;
  line-height: 17px;
  text-align: center;
  justify-content: center;
}

.stop.start { position: absolute; left: 0; translate: -50% }
.stop.open { border-style: dashed }

.stop.on-route {
  border-color: var(--best);
  background: var(--best);
  color: var(--card);
  font-weight: 600;
}

.stop.open[aria-current="true"] { border-color: var(--trying); background: var(--trying) }
button.stop:hover { border-color: var(--foreground) }
