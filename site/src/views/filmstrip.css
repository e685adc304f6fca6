section.panel { gap: 0.1rem; padding: 0.4rem 0 0.45rem }

.scroller { overflow-x: auto; scrollbar-width: thin; scroll-behavior: smooth }

.strip {
  --thumbnail-width: 52px;
  --thumbnail-height: 36px;
  display: grid;
  box-sizing: content-box;
  min-width: calc(var(--count) * var(--cell));
  max-width: calc(var(--count) * 130px);
  margin-inline: auto;
  padding-inline: var(--margin);
}

ol {
  display: grid;
  grid-auto-flow: column;
  grid-auto-columns: minmax(0, 1fr);
  margin: 0;
  padding: 0;
  list-style: none;
}

li { position: relative; margin: 0 }

.picture-button {
  display: grid;
  grid-template-columns: minmax(0, 1fr);
  width: calc(100% - 24px);
  margin: 0 12px;
  height: auto;
  gap: 0;
  padding: 2px 0 0;
  text-align: center;
}

.picture-button[aria-pressed="true"] { background: none }
.picture-button[aria-pressed="true"] :global(.thumbnail) { outline: 2px solid var(--foreground) }
.waiting { opacity: 0.35 }

.window { position: relative; display: grid; place-items: center; height: var(--thumbnail-height) }
.window .at-least { position: absolute; bottom: 0 }

.at-least {
  padding: 0 3px;
  border-radius: 3px;
  background: #1c1917;
  color: #fff;
  font-size: 10px;
  line-height: 13px;
  white-space: nowrap;
}

.caption {
  overflow: hidden;
  font-size: 10px;
  line-height: 16px;
  text-overflow: ellipsis;
  white-space: nowrap;
}

.pins {
  position: absolute;
  top: 2px;
  right: -12px;
  z-index: 1;
  display: grid;
}

.pins button {
  display: grid;
  place-items: center;
  width: 24px;
  height: 24px;
  min-height: 0;
  padding: 0;
  border-radius: 50%;
  color: color-mix(in oklab, var(--muted-foreground) 70%, var(--card));
  font-size: 11px;
}

.pins button:hover { background: var(--muted); color: var(--foreground) }
.pins button[aria-pressed="true"] { background: var(--foreground); color: var(--card) }

.legend {
  display: flex;
  flex-wrap: wrap;
  align-items: center;
  gap: 0.1rem 1rem;
  padding-inline: 0.9rem;
  color: var(--muted-foreground);
  font-size: 0.8rem;
}

.legend span { display: inline-flex; align-items: center; gap: 0.3rem }
.legend .end { margin-left: auto }
.legend button { height: auto; min-height: 0; padding: 0; font-size: inherit }

@media (width < 40rem) {
  .legend .end { margin-left: 0 }
}

.key::before {
  content: "";
  width: 1rem;
  border-top: 2.5px solid var(--ink);
}

.key.chosen { --ink: var(--best) }
.key.kept { --ink: var(--faint) }
.key.greedy { --ink: var(--greedy) }
