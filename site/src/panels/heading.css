/* Its size goes by the window alone, and never by its words, so the controls keep still. */
.heading { display: block; flex: 1 1 24rem; container-type: inline-size; text-shadow: 0 1px 3px #000, 0 0 10px #000; }
h1 { margin: 0; font: italic 1.7rem/1.15 var(--font-heading); letter-spacing: 0; color: #fff6df; }
p { display: flex; align-items: center; gap: 0.45rem; margin: 0.15rem 0 0; font-size: 0.88rem; color: var(--gold); }
.clock { min-width: 5.6rem; white-space: nowrap; font-variant-numeric: tabular-nums; }
.news { color: #e9efe4; }

@media (max-width: 760px) {
  h1 { font-size: 1.25rem; }
  p { font-size: 0.74rem; }
  .clock { min-width: 4.8rem; }
}

/* Where any news might need a second line, there's always room for one. The pixel is for rounding. */
@container (width < 34rem) {
  p { min-height: calc(2lh + 1px); }
}
