section {
  display: flex;
  flex-wrap: wrap;
  gap: 4px 24px;
  align-items: center;
  padding: 5px 12px;
}

section.won { background: #fff0bd }

section :global([role="tablist"]) { gap: 2px; margin: 0; overflow: visible; border: 0; box-shadow: none }
section :global([role="tabpanel"]) { flex: 1 1 320px; margin: 0; padding: 0 }

section :global([role="tab"]) {
  position: relative;
  height: auto;
  padding: 2px;
  border: 2px solid transparent;
  border-radius: 10px;
  box-shadow: none;
}

section :global([role="tab"][aria-selected="true"]) { border-color: var(--ink) }

.medal {
  display: grid;
  place-content: center;
  width: 34px;
  height: 34px;
  border-radius: 6px;
  background: linear-gradient(#fff6, transparent 50%), var(--mint);
  color: var(--ink);
  font-size: 1.05rem;
  font-weight: 700;
}

.medal.earned { background-color: var(--gold) }

.brief { display: flex; gap: 12px; align-items: center; justify-content: space-between; min-height: 44px }
.goal { font-size: 1.08rem; line-height: 1.2 }
.goal b, .all-won { color: #8f1741; font: italic 700 1.25rem / 1.1 var(--font-heading) }
.aside { font-size: 0.9rem; line-height: 1.25 }
button, .all-won { flex: none }

@media (prefers-reduced-motion: no-preference) {
  .medal.earned { animation: flip 600ms ease-out }
}

@keyframes flip { from { transform: rotateY(360deg) scale(1.6) } }
