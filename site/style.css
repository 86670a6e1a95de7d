@import "stet/look";
@palette { color: #e8b84a }

:root {
  color-scheme: dark;
  --font-heading: "Iowan Old Style", "Palatino Linotype", Palatino, Georgia, serif;
  --gold: #ffd166;
  --silver: #a8e2ff;
  --faint: #b4c4b8;
}

html, body { height: 100%; overflow: hidden; background: #08140f; }
canvas { position: fixed; inset: 0; width: 100%; height: 100%; touch-action: none; }

/* The panels lie over the banks, and let the pointer through to the stream. */
.top, .bottom { position: fixed; inset-inline: 0; display: flex; flex-wrap: wrap; gap: 0.4rem 1rem; margin: 0; padding: 0.7rem 1.1rem; pointer-events: none; user-select: none; }
.top { top: 0; padding-bottom: 1.4rem; align-items: start; justify-content: space-between; background: linear-gradient(#04100bd8, #04100b90 60%, transparent); }
.bottom { bottom: 0; flex-direction: column; align-items: center; }
.panel { display: flex; align-items: center; gap: 0.2rem 1.2rem; padding: 0.4rem 0.8rem; border: 1px solid #ffffff1c; border-radius: 0.8rem; background: #07130fe0; }
.figures { flex-wrap: wrap; justify-content: center; }
.hint { margin: 0; padding: 0.2rem 0.9rem; border-radius: 1rem; font: italic 1.02rem var(--font-heading); color: #fff6df; background: #07130fe0; }
.notice { position: fixed; inset: 45% 1rem auto; text-align: center; }

@media (max-width: 760px) {
  .top, .bottom { padding: 0.5rem; }
}

/* A short window has no room for both, so the followed nymph's card takes the figures' place. */
@media (max-height: 480px), (max-width: 760px) and (max-height: 640px) {
  section + .figures { display: none; }
}
