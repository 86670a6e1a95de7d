dl { display: flex; gap: 0; margin: 0; }
dl div { position: relative; display: flex; flex-direction: column-reverse; min-width: 4.9rem; text-align: center; }
dt { font-size: 0.72rem; font-weight: 400; color: var(--faint); white-space: nowrap; }
dd { margin: 0; font: 1.3rem/1.2 var(--font-heading); font-variant-numeric: lining-nums tabular-nums; }

/* Each stage has the color that it has in the stream. */
.eggs dd { color: #fff1c4; }
.clinging dd { color: #e8a765; }
.drifting dd { color: var(--silver); }
.winged dd { color: var(--gold); }

.plus::before, .total::before { position: absolute; top: 0.1rem; left: -0.3rem; color: var(--faint); }
.plus::before { content: "+" / ""; }
.total::before { content: "=" / ""; }

@media (max-width: 760px) {
  dl { width: 100%; }
  dl div { flex: 1; min-width: 0; }
  dt { font-size: 0.64rem; }
  dd { font-size: 1rem; }
}
