section { display: grid; grid-template-columns: minmax(0, 1fr); gap: 8px; padding: 12px 16px; background: white }

.summary { display: flex; flex-wrap: wrap; gap: 4px 24px; align-items: center }
h2 { font-size: 1.6rem }
button { margin-left: auto }

.thumbed { padding: 1px 8px; border-radius: 99px; background: var(--gold); color: var(--ink); font-weight: 700 }
