section { display: flex; flex-wrap: wrap; gap: 8px 10px; align-items: center; padding: 7px 10px }

button[aria-pressed="true"] { background: var(--deep-mint); color: white }

p { flex-basis: 100%; color: var(--soft-ink); font-size: 0.88rem }
