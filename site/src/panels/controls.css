section {
  position: sticky;
  top: 12px;
  z-index: 2;
  display: grid;
  gap: 21px;
  align-self: start;
  padding: 16px 14px;
}

.slider { display: grid; gap: 2px }
.slider input { width: 100%; min-width: 0; margin: 0 }
.name, .ends { display: flex; justify-content: space-between; white-space: nowrap }
.name b { font-variant-numeric: tabular-nums }
.ends { color: var(--soft-ink); font-size: 0.75rem; font-weight: 400 }

.locked { display: grid; gap: 6px; align-content: center; color: var(--soft-ink) }
.locked span { display: flex; gap: 0.3em; align-items: center }
.locked :global(svg) { width: 0.9em; height: 0.9em }

.verdicts { display: none }

#beam, #sell {
  height: 46px;
  padding: 0 8px;
  border: 2px solid var(--ink);
  border-radius: 99px;
  background: linear-gradient(#fff3, transparent 55%), var(--deep-mint);
  color: white;
  font-size: 0.95rem;
  font-weight: 700;
}

#sell { background-color: var(--deep-pink) }
#beam.lit { background-color: var(--deep-lilac); box-shadow: 0 0 16px #a678ea }

/* In a narrow window, the controls are a tray that stays at the bottom. */
@media (width < 1000px) {
  section {
    inset: auto auto 4px;
    order: 1;
    grid-template-columns: repeat(auto-fit, minmax(155px, 1fr));
    gap: 2px 14px;
    align-self: stretch;
    padding: 5px 12px 2px;
  }

  .verdicts {
    display: grid;
    grid-column: 1 / -1;
    grid-template-columns: 1fr 1fr;
    column-gap: inherit;
    margin-bottom: 3px;
  }

  .verdicts p { display: flex; gap: 6px; align-items: center; height: 1.5em; font-size: 0.8rem; white-space: nowrap }
  .verdicts p:last-child { grid-column: 2 }
  .dose { color: var(--deep-lilac); font-variant-numeric: tabular-nums }
  .verdicts :global(.verdict) { padding: 0 7px; font-size: inherit; line-height: 1.3 }

  .slider, .locked { gap: 0; font-size: 0.8rem }
  .ends { display: none }
  #beam, #sell { height: 36px; font-size: 0.8rem }
}

/* In one column the tray would cover the pictures, so a small phone squeezes in two. */
@media (width < 390px) {
  section { grid-template-columns: 1fr 1fr; column-gap: 8px; padding-inline: 6px }
  .slider, .locked, #beam, #sell, .verdicts p { font-size: min(0.8rem, 3.5vw) }
}

/* A phone that's on its side has no room to spare for them. */
@media (height < 540px) {
  section { position: static; order: 0 }
}
