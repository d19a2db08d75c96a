section {
  position: sticky;
  top: 12px;
  z-index: 2;
  display: grid;
  gap: 14px;
  align-self: start;
  padding: 14px;
}

.slider { display: grid; gap: 2px }
.slider input { width: 100%; min-width: 0; margin: 0 }
.name, .ends { display: flex; justify-content: space-between; white-space: nowrap }
.name b { font-variant-numeric: tabular-nums }
.ends { color: var(--soft-ink); font-size: 0.75rem; font-weight: 400 }

#beam {
  height: 46px;
  padding: 0 8px;
  border: 2px solid var(--ink);
  border-radius: 99px;
  background: linear-gradient(#fff3, transparent 55%), var(--deep-mint);
  color: white;
  font-size: 0.95rem;
  font-weight: 700;
}

#beam.lit { background-color: var(--deep-lilac); box-shadow: 0 0 16px #a678ea }
