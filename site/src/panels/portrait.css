section.panel { flex-direction: column; align-items: stretch; align-self: start; gap: 0.1rem; width: 15.5rem; padding: 0.7rem 0.9rem; font-size: 0.82rem; pointer-events: auto; }
h2 { margin: 0; font: italic 1.15rem var(--font-heading); }
small { color: var(--faint); }
.row { flex-wrap: nowrap; margin-top: 0.3rem; gap: 0.3rem; }
button { flex: auto; padding-inline: 0; }

/* The line always has room for two rows, so a longer one doesn't make the card grow. */
p { display: flex; align-items: center; min-height: 2rem; margin: 0; line-height: 1rem; color: var(--gold); }

.gauge { display: grid; grid-template-columns: 3.2rem 1fr 1.9rem; align-items: center; }
.level { text-align: end; font-variant-numeric: tabular-nums; }
.track { position: relative; height: 0.45rem; border-radius: 1rem; background: #ffffff20; }
.track i { display: block; height: 100%; border-radius: inherit; transition: width 0.25s linear; }
.track b { position: absolute; top: -0.45rem; bottom: -0.45rem; border-left: 1px solid var(--silver); transition: left 0.25s linear; }
.hunger i { background: #e8a765; }
.alarm i { background: #ff7a66; }
.risk i { background: var(--silver); }

@media (max-height: 340px) {
  button { min-height: 1.625rem; }
}
