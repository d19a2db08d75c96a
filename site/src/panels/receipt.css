section {
  display: flex;
  flex-wrap: wrap;
  gap: 4px 16px;
  align-items: center;
  justify-content: space-between;
  padding: 8px 16px 10px;
  background: white;
  outline: none;
  scroll-margin: 8px;
}

h2 { flex-basis: 100%; font-size: 1.15rem }
dl { display: grid; flex: 1 1 560px; grid-template-columns: repeat(auto-fit, minmax(104px, 1fr)); gap: 6px 8px; margin: 0 }
dt { color: var(--soft-ink); font-size: 0.8rem; font-weight: 400; white-space: nowrap }
dd { margin: 0; font-weight: 700; font-variant-numeric: tabular-nums; white-space: nowrap }
button { margin-left: auto }
