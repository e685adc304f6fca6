h3 { margin: 0.2rem 0 -0.2rem; font-size: 0.95rem }
p { line-height: 1.4 }
.span { white-space: nowrap }
p button { display: inline; height: auto; min-height: 0; padding: 0; font: inherit }

.least { display: flex; flex-wrap: wrap; align-items: center; gap: 0.2rem 0.3rem }
#least-cost { margin-left: 0.3rem }
.least label { display: flex; align-items: center; gap: 0.4rem; font-size: inherit }

.least :global(input) {
  width: 3.6rem;
  height: 1.6rem;
  min-height: 0;
  padding: 0 0.3rem;
  font-variant-numeric: tabular-nums;
  text-align: right;
}

figure { margin: 0 }
figcaption { margin: 0; color: var(--muted-foreground); font-size: 0.8rem }

/* A bar of the preferred height is --unit tall. A much taller one fades out at the top. */
.bars {
  --unit: 58px;
  --axis: 15px;
  position: relative;
  display: flex;
  height: 96px;
  mask-image: linear-gradient(transparent, #000 12px);
  overflow: hidden;
}

.bars::after {
  content: "";
  position: absolute;
  inset: auto 0 calc(var(--axis) + var(--unit));
  border-top: 1px dashed var(--foreground);
  opacity: 0.6;
  pointer-events: none;
}

.bars button {
  --bar: var(--faint);
  position: relative;
  flex: 0 1 2.4rem;
  min-width: 0;
  height: 100%;
  padding: 0;
  container-type: inline-size;
  border-radius: 0;
  outline-offset: -2px;
}

.bars button.final { --bar: var(--best) }
.bars button:hover { --bar: var(--trying) }

.bars button::before {
  content: "";
  position: absolute;
  inset: auto 10% var(--axis);
  height: calc(var(--unit) * var(--percent) / 100);
  border-radius: 2px 2px 0 0;
  background: var(--bar);
}

.bars span {
  position: absolute;
  inset: auto 0 0;
  color: var(--muted-foreground);
  font-size: 10px;
  line-height: 13px;
  text-align: center;
}

@container (width < 13px) {
  .bars span { opacity: 0 }
}

ul { display: grid; gap: 0.3rem; margin: 0; padding: 0; list-style: none; outline: none }
li { min-width: 0; margin: 0 }

li button {
  flex-wrap: wrap;
  row-gap: 0.1rem;
  width: 100%;
  height: auto;
  padding-block: 0.35rem;
  font-variant-numeric: tabular-nums;
}

li small { min-width: 5.6rem; color: var(--muted-foreground); font-weight: 400; text-align: right }

.action, .replaces { overflow-wrap: anywhere; text-align: left; white-space: normal }
.action { flex: 1 }
.replaces { flex-basis: 100%; color: var(--bad); font-size: 0.85rem; font-weight: 400 }
