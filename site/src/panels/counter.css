.counter { display: grid; grid-column: 1 / -1; grid-template-columns: minmax(0, 1fr) auto; gap: 12px; scroll-margin: 8px }

#door {
  height: auto;
  min-height: 36px;
  padding: 0 12px;
  border: 2px solid var(--ink);
  border-radius: 14px;
  background: linear-gradient(#fff6, transparent 55%), var(--gold);
  box-shadow: var(--enamel);
  color: var(--ink);
  font-weight: 700;
}

section { display: flex; flex-wrap: wrap; gap: 4px 24px; align-items: center; min-height: 58px; padding: 5px 16px }
h2 { color: #8f1741; font-size: 1.4rem; line-height: 1.1; outline: none }
h2 small { display: block; color: var(--soft-ink); font: 400 0.8rem / 1.3 var(--font-sans) }

.task { flex: 1; font-size: 1.08rem; line-height: 1.2 }
.tally { color: var(--soft-ink); font-size: 0.8rem; line-height: 1.3; white-space: nowrap }
.tally b { display: block; color: var(--ink); font-size: 1.15rem; font-variant-numeric: tabular-nums }
#dose b { color: var(--deep-lilac) }
#dose small { font-size: 0.8rem; font-weight: 400 }

@media (width < 640px) {
  .counter { grid-template-columns: minmax(0, 1fr); gap: 8px }
  section { justify-content: space-between; column-gap: 8px; padding-inline: 10px }
  .task { display: none }
}
