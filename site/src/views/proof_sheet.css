.stage {
  container-type: inline-size;
  --margin: 3.6rem;
}

/* --px is the length on the screen of one of the gallery's pixels. */
.sheet {
  --px: calc((100cqw - var(--margin)) / var(--span));
  --glide: 380ms cubic-bezier(0.3, 0, 0.2, 1);
  position: relative;
  width: calc(var(--width) * var(--px) + var(--margin));
  height: calc(var(--room) * var(--px));
  margin-inline: auto;
  transition: width var(--glide);
}

.paper {
  width: calc(var(--width) * var(--px));
  height: 100%;
  background: var(--muted);
  transition: width var(--glide);
}

.tile,
.margin,
.outline,
.unfinished {
  position: absolute;
  top: calc(var(--y) * var(--px));
  height: calc(var(--h) * var(--px));
  container-type: size;
  transition: var(--glide);
  transition-property: left, top, width, height, opacity;
}

.tile {
  left: calc(var(--x) * var(--px));
  width: calc(var(--w) * var(--px));
  min-width: 0;
  min-height: 0;
  padding: 0;
  border: 0;
  border-radius: 0;
  font-size: 0.7rem;
  line-height: 1;
}

.tile:hover { filter: brightness(1.05) saturate(1.15) }
.tile.favorite { outline: 2px solid #1c1917; outline-offset: -2px }
.tile.favorite b::after { content: " ★" }

.tile.has-least::after {
  content: "≥";
  position: absolute;
  inset: 0 0 auto auto;
  max-width: 60%;
  max-height: 100%;
  padding: 1px 3px 2px;
  overflow: hidden;
  border-bottom-left-radius: 3px;
  background: #1c1917;
  color: #fff;
}

.tile b,
.tile span {
  position: absolute;
  left: 4px;
}

.tile b { top: 4px }

.tile span {
  right: 2px;
  bottom: 3px;
  overflow: hidden;
  line-height: 1.2;
  text-align: left;
  text-overflow: ellipsis;
  white-space: nowrap;
}

.margin {
  left: calc(var(--width) * var(--px) + 5px);
  width: calc(var(--margin) - 5px);
  display: grid;
  align-content: center;
  padding-left: 5px;
  border-left: 2px solid var(--border);
  color: var(--muted-foreground);
  font-size: 0.7rem;
  font-variant-numeric: tabular-nums;
  line-height: 1.25;
  white-space: nowrap;
}

.pin {
  position: absolute;
  top: calc(var(--y) * var(--px));
  left: calc(var(--x) * var(--px));
  display: grid;
  place-items: center;
  width: 18px;
  height: 18px;
  translate: -50% -50%;
  border-radius: 50%;
  background: var(--foreground);
  color: var(--card);
  font-size: 9px;
  pointer-events: none;
  transition: left var(--glide), top var(--glide);
}

.pin.apart { translate: -115% -50% }

.outline {
  width: calc(var(--width) * var(--px));
  container-type: normal;
  outline: 2.5px solid var(--trying);
  pointer-events: none;
}

/* The dashed line is where the row would end if it had the preferred height. */
.preferred {
  height: calc(var(--h) * var(--px));
  border-bottom: 2px dashed var(--trying);
}

/* This lies behind a row that's still filling, so the room that's left in it shows as hatching. */
.unfinished {
  width: calc(var(--width) * var(--px));
  outline: 2px dashed var(--greedy);
  background: repeating-linear-gradient(
    135deg,
    color-mix(in oklab, var(--greedy) 35%, transparent) 0 2px,
    transparent 2px 7px
  );
}

/* Unlike a row's figures, this word stays however thin the row is, and hangs below if it has to. */
.margin.filling {
  align-content: safe center;
  border-color: transparent;
  color: var(--greedy);
  font-size: 0.7rem;
  font-weight: 600;
}

.margin b { color: var(--foreground) }
.margin.awkward { border-color: var(--bad) }
.margin.awkward b { color: var(--bad) }

@container (height < 32px) or (width < 34px) {
  .tile span { opacity: 0 }
}

@container (height < 26px) {
  .tile b { top: 2px; left: 2px; font-size: 0.62rem }
  .margin span { font-size: 0 }
}

@container (height < 13px) or (width < 14px) {
  .tile b, .margin b { opacity: 0 }
}

.thumbnail {
  display: block;
  flex: none;
  width: min(var(--thumbnail-width), var(--thumbnail-height) * var(--ratio));
  aspect-ratio: var(--ratio);
}

@media (width < 40rem) {
  .stage { --margin: 2.5rem }
  .margin { left: calc(var(--width) * var(--px) + 2px); padding-left: 3px; font-size: 0.62rem }
}
