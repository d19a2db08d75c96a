section {
  display: grid;
  grid-template-columns: repeat(auto-fit, minmax(min(340px, 100%), 1fr));
  overflow: hidden;
}

.picture { display: block; padding: 0; border-radius: 0; outline-offset: -4px; cursor: pointer }

.words { display: grid; gap: 14px; align-content: center; justify-items: start; padding: 20px 28px; container-type: inline-size }
h2 { font-size: 1.6rem }
.finding { min-height: 120px }
#reading, #refusal { scroll-margin: 8px }
#refusal b { color: var(--deep-pink) }
.measure, .allowance { color: var(--soft-ink); font-weight: 700 }
.reading { display: flex; gap: 14px; align-items: center }
.reading b { font-size: 2rem; font-variant-numeric: tabular-nums }

/* There's room for the longest words. If the panel shrank, a page that's at its end would scroll. */
@container (width < 480px) {
  .finding { min-height: 176px }
  .allowance { min-height: 2lh }
}
