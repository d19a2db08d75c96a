section { display: grid; grid-template-columns: minmax(0, 1fr) 216px; overflow: hidden }

.tiles {
  display: grid;
  grid-template-columns: repeat(25, 1fr);
  gap: 2px;
  min-height: 56px;
  padding: 2px;
  background: white;
}

.tile { display: grid; border-radius: 3px; background: var(--mint) }
.tile.pink { background: var(--pink) }
.tile, .stain { box-shadow: inset 1px 2px 1px #fff7, inset -1px -2px 2px #17403a22 }
.stain { border-radius: inherit; background: hsl(268 62% var(--lightness)) }

.meter {
  display: grid;
  align-content: center;
  padding: 4px 12px;
  border-left: 2px solid var(--ink);
  font-size: 0.8rem;
  line-height: 1.3;
  white-space: nowrap;
}

.total { color: var(--deep-lilac); font-size: 1rem }
.total b { font-size: 1.7rem; font-variant-numeric: tabular-nums }
.rate { color: var(--soft-ink) }

@media (width < 640px) {
  section { grid-template-columns: minmax(0, 1fr) 200px }
  .tiles { grid-template-columns: repeat(20, 1fr); gap: 1px }

  /* If this took a second line, the beam's switch would move the whole page. */
  .rate { font-size: 0.75rem; white-space: nowrap }
}
