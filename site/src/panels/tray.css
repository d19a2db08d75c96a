/* In a wide window, the controls are a column beside the pictures. */
section {
  position: sticky;
  top: 12px;
  z-index: 2;
  display: grid;
  gap: 21px;
  align-self: start;
  padding: 16px 14px;
}

.verdicts { display: none }

/* In a narrow one they're a tray that stays at the bottom. It has the verdicts, and under them six
   controls, in as many columns as fit. app.css stacks the rest of the page at this same width. */
@media (width < 1000px) {
  section {
    inset: auto auto 4px;
    order: 1;
    grid-template-columns: repeat(auto-fit, minmax(155px, 1fr));
    gap: 2px 14px;
    align-self: stretch;
    padding: 5px 12px 2px;
  }

  .verdicts {
    display: grid;
    grid-column: 1 / -1;
    grid-template-columns: 1fr 1fr;
    column-gap: inherit;
    margin-bottom: 3px;
  }

  .verdicts p { display: flex; gap: 6px; align-items: center; height: 1.5em; font-size: 0.8rem; white-space: nowrap }
  .verdicts p:last-child { grid-column: 2 }
  .verdicts :global(.verdict) { padding: 0 7px; font-size: inherit; line-height: 1.3 }
  .dose { color: var(--deep-lilac); font-variant-numeric: tabular-nums }

  section :global(:is(.slider, .locked)) { gap: 0; font-size: 0.8rem }
  section :global(.ends) { display: none }
  section :global(:is(#beam, #sell)) { height: 36px; font-size: 0.8rem }
}

/* In one column the tray would cover the pictures, so a small phone squeezes in two. */
@media (width < 390px) {
  section { grid-template-columns: 1fr 1fr; column-gap: 8px; padding-inline: 6px }
  section :global(:is(.slider, .locked, #beam, #sell)), .verdicts p { font-size: min(0.8rem, 3.5vw) }
}

/* A phone that's on its side has no room to spare for a tray. */
@media (height < 540px) {
  section { position: static; order: 0 }
}

/* The page keeps room for the tray whenever it scrolls to something, so it has to be told the tray's
   height. If you add a row, change --tray-rows here and `most_height` in tray.tests.
   test/tray_room.py fails if the room is too small. */
@media (width < 1000px) and (height >= 540px) {
  :global(html) {
    --tray-rows: 3; /* Six controls in two columns. */
    --tray-row: 44px; /* A slider, with its name and the gap above it. */
    --tray-trim: 44px; /* The verdicts, the tray's edges, and a little space on each side of it. */
    --tray-room: calc(var(--tray-rows) * var(--tray-row) + var(--tray-trim));
    scroll-padding-bottom: var(--tray-room);
  }

  /* The tray's own controls count as being that much higher, so that the browser sees no need to
     scroll to them. */
  section :global(:is(input, button)) { scroll-margin-block: var(--tray-room) calc(-1 * var(--tray-room)) }
}

/* By this width there are at least three columns. */
@media (640px <= width < 1000px) {
  :global(html) { --tray-rows: 2 }
}
