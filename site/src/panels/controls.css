section {
  position: sticky;
  top: 12px;
  z-index: 2;
  display: grid;
  gap: 14px;
  align-self: start;
  padding: 14px;
}

.slider { display: grid; gap: 2px }
.slider input { width: 100%; min-width: 0; margin: 0; accent-color: var(--deep-pink) }
.name, .ends { display: flex; justify-content: space-between; white-space: nowrap }
.name b { font-variant-numeric: tabular-nums }
.ends { color: var(--soft-ink); font-size: 0.75rem; font-weight: 400 }
