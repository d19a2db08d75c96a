figure {
  --glaze: var(--mint);
  --gap: #ff8fb0;
  --words: white;
  --halo: var(--night);
  display: flex;
  flex-direction: column;
  overflow: hidden;
}

.stage-screen {
  --gap: #ee3f7c;
}

.stage-outline {
  --glaze: var(--pink);
  --gap: var(--deep-mint);
  --words: var(--ink);
  --halo: var(--pale-pink);
}

figcaption {
  display: flex;
  flex: 1;
  align-items: center;
  justify-content: space-between;
  min-height: 34px;
  padding: 0 8px 0 12px;
  border-bottom: 2px solid var(--ink);
  background:
    linear-gradient(#fff7, transparent 45%),
    linear-gradient(90deg, transparent 32px, #fff6 0) 0 0 / 34px 100%,
    var(--glaze);
}

h2 { font-size: 1.15rem }

svg { display: block; width: 100%; user-select: none }
.measuring { cursor: crosshair; touch-action: none }
.measuring:focus { outline: none }
.measuring:focus-visible { outline: 4px solid var(--gap); outline-offset: -4px }

.label {
  fill: var(--words);
  stroke: var(--halo);
  stroke-width: 5px;
  stroke-linejoin: round;
  paint-order: stroke;
  font-size: 13px;
  font-weight: 700;
  text-anchor: middle;
  pointer-events: none;
}

.gap { pointer-events: none }
.gap rect { fill: var(--gap); opacity: 0.6 }
.gap path { fill: none; stroke: var(--gap); stroke-width: 1px; vector-effect: non-scaling-stroke }

/* On a phone these two pictures are drawn at little over half their usual size. */
@media (width < 640px) {
  figure:not(.stage-cutaway) .label { font-size: 19px }
}
