.controls { gap: 0.25rem; padding: 0.25rem 0.4rem 0.25rem 0.8rem; pointer-events: auto; }
label { display: flex; align-items: center; gap: 0.5rem; font-size: 0.85rem; }
input { width: 5.5rem; }
output { width: 1.2rem; margin-right: 0.3rem; text-align: center; font-size: 0.85rem; }
h2:focus { outline: none; }
button[aria-pressed="true"] { color: #1a1404; background: var(--gold); }

@media (max-width: 350px) {
  input { width: 4rem; }
}
