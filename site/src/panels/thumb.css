section {
  display: grid;
  grid-template-columns: repeat(auto-fit, minmax(min(340px, 100%), 1fr));
  overflow: hidden;
}

.picture { display: block; padding: 0; border-radius: 0; outline-offset: -4px; cursor: pointer }
.picture svg { display: block; width: 100%; height: 100% }
.floor { fill: #3d9b84 }
.cuff { fill: white }
.skin { fill: #c98f66 }
.crease, .thumbnail { fill: none; stroke: #8a5a3a; stroke-width: 0.5; stroke-linecap: round }
.thumbnail { fill: #f0cdb8 }

.words { display: grid; gap: 14px; align-content: center; justify-items: start; padding: 20px 28px; container-type: inline-size }
h2 { font-size: 1.6rem }
.finding { min-height: 120px }
#reading, #refusal { scroll-margin: 8px }
#refusal b { color: var(--deep-pink) }
.measure, .allowance { color: var(--soft-ink); font-weight: 700 }
.reading { display: flex; gap: 14px; align-items: center }
.reading b { font-size: 2rem; font-variant-numeric: tabular-nums }

/* There's room for the longest words. If the panel shrank, a page that's at its end would scroll. */
@container (width < 480px) {
  .finding { min-height: 176px }
  .allowance { min-height: 2lh }
}

@media (prefers-reduced-motion: no-preference) {
  .hand, svg :global(:is(.upper, .lining)) { transition: 160ms ease-out }
}
