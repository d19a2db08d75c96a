select { width: 205px }

p { flex: 1 1 220px; font-size: 0.88rem; font-variant-numeric: tabular-nums; line-height: 1.2 }
