main {
  display: grid;
  grid-template-columns: 232px minmax(0, 1fr);
  gap: 12px;

  /* The pictures get a pixel taller for every two of width. This keeps the tools under them in view. */
  max-width: clamp(1140px, 204vh - 328px, 1560px);
  margin: 0 auto;
  padding: 12px 14px 32px;
  background: none;
}

header { display: grid; grid-column: 1 / -1; grid-template-columns: auto minmax(0, 1fr); gap: 12px }

hgroup {
  display: grid;
  gap: 0;
  align-content: center;
  padding: 10px 28px;
  outline: 1.5px solid var(--cream);
  outline-offset: -8px;
  background: linear-gradient(#fff5, transparent 50%), var(--pink);
  text-align: center;
}

h1 { color: #8f1741; font-size: 2.6rem; font-style: italic; font-weight: 700; line-height: 1.1 }
hgroup p { color: var(--ink) }

.exhibits { display: grid; grid-template-columns: minmax(0, 1fr); gap: 12px }
.pictures { display: grid; grid-template-columns: minmax(0, 394fr) minmax(0, 602fr); gap: 12px }
.pictures :global(#cutaway) { grid-row: span 2 }

footer { display: flex; flex-wrap: wrap; gap: 10px 36px; padding: 16px 24px; font-size: 0.92rem }
footer p { flex: 1 1 260px }

/* At this width the controls become a tray (panels/tray.css). */
@media (width < 1000px) {
  main { display: flex; flex-direction: column; gap: 8px; padding: 8px }
  header { grid-template-columns: minmax(0, 1fr); gap: 8px }
  h1 { font-size: 2rem }
  hgroup { padding: 10px }
}

@media (width < 640px) {
  .pictures { grid-template-columns: minmax(0, 1fr); gap: 8px }
}
