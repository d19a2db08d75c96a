section { display: grid; gap: 8px; padding: 20px 24px }
h2 { font-size: 1.6rem }
mark { padding: 0 4px; background: #c6ebdb; color: inherit; font-weight: 700; white-space: nowrap }
ol { margin: 6px 0 0; padding: 0; list-style: none }

li {
  --bar: #f291ae;
  display: grid;
  grid-template-columns: minmax(0, 5fr) minmax(0, 8fr) 5.4em;
  gap: 0 10px;
  align-items: center;
  margin: 0;
  line-height: 1.25;
}

.title { font-weight: 700 }
small { display: block; color: var(--soft-ink) }
b { text-align: right; font-variant-numeric: tabular-nums }
svg { width: 100%; height: 46px }
.perfect { fill: #c6ebdb }
.bar { fill: var(--bar) }

.cause-room, .cause-real { --bar: var(--deep-mint) }
.cause-curl { --bar: var(--gold) }
.cause-apparent { --bar: #ee3f7c }

.cause-real, .cause-apparent { border-top: 1.5px solid var(--ink); background: #17403a0d }
:is(.cause-real, .cause-apparent) .title { padding-left: 8px; font: italic 700 1.15rem var(--font-heading) }

@media (width < 640px) {
  section { padding: 14px }
  li { grid-template-columns: minmax(0, 1fr) 5.4em; padding: 6px 0 }
  svg { grid-area: 2 / 1 / auto / -1; height: 24px }
}
