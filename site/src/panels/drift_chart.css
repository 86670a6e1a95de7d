figure { display: block; margin: 0; text-align: center; }
svg { display: block; width: 9.5rem; height: 1.6rem; margin: auto; }
figcaption { margin: 0; font-size: 0.72rem; color: var(--faint); }
.night { fill: #27407a66; }
.bar { fill: var(--silver); }
.now { fill: var(--gold); }

/* A phone has no room for it. */
@media (max-width: 760px) {
  figure { display: none; }
}
