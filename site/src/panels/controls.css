.controls { gap: 0.25rem; padding: 0.25rem 0.4rem 0.25rem 0.8rem; pointer-events: auto; }
label { display: flex; align-items: center; gap: 0.5rem; font-size: 0.85rem; }
input { width: 5.5rem; }
output { width: 1.2rem; margin-right: 0.3rem; text-align: center; font-size: 0.85rem; }
h2:focus { outline: none; }
button[aria-pressed="true"] { color: #1a1404; background: var(--gold); }

/* On a phone the controls close up, and then the slider and the buttons narrow until they fit. */
@media (max-width: 760px) {
  .controls { max-width: 100%; gap: 0; padding-inline: 0.6rem 0.25rem; }
  input { width: clamp(3.5rem, 100vw - 16.5rem, 5.5rem); }
  output { flex: none; margin-right: 0; }
  label { flex: none; }
  .controls > button { flex: 0 1 auto; min-width: 2rem; }
}

/* A touch screen's taller buttons would reach the followed nymph's card in so short a window. */
@media (max-height: 340px) {
  .controls > button { min-height: 2rem; }
}
