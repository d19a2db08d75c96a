/* tray.css lays these out, and makes them smaller in a narrow window. */
.slider { display: grid; gap: 2px }
.slider input { width: 100%; min-width: 0; margin: 0 }
.name, .ends { display: flex; justify-content: space-between; white-space: nowrap }
.name b { font-variant-numeric: tabular-nums }
.ends { color: var(--soft-ink); font-size: 0.75rem; font-weight: 400 }

.locked { display: grid; gap: 6px; align-content: center; color: var(--soft-ink) }
.locked span { display: flex; gap: 0.3em; align-items: center }
.locked :global(svg) { width: 0.9em; height: 0.9em }

#beam, #sell {
  height: 46px;
  padding: 0 8px;
  border: 2px solid var(--ink);
  border-radius: 99px;
  background: linear-gradient(#fff3, transparent 55%), var(--deep-mint);
  color: white;
  font-size: 0.95rem;
  font-weight: 700;
}

#sell { background-color: var(--deep-pink) }
#beam.lit { background-color: var(--deep-lilac); box-shadow: 0 0 16px #a678ea }
