@import "stet/look";
@import "./layout.css";

@palette { color: #ffcf6b; gray: cool }

:root {
  color-scheme: dark;
  --font-heading: "Iowan Old Style", "Palatino Linotype", Palatino, Georgia, serif;
  --radius: 10px;
  --lamplight: #ffd678;
  --silver: #d5dcea;
  --ink: #3a2410;
  --faint: #b9b8dc;
  --panel: #171a3c;
  --timber: #33232a;
}

body { background: linear-gradient(#0e1230, #1f2352 60%, #41336a); color: #eeeaf8; }

/* Stet's own notices are light, and their buttons have dark letters. */
button:not(.plain, .ghost, .primary, :where(#notices *)) { background: #3b3e6e; }
button:not(.plain, .ghost, .primary, :where(#notices *)):hover { background: #4a4e88; }
button.ghost { color: #d9d7f2; }

h2 { font-family: var(--font-heading); }

dialog { border: 1px solid #ffffff1c; background: var(--panel); }
dialog header { display: flex; align-items: center; justify-content: space-between; }
dialog h2 { margin: 0; color: var(--lamplight); font-size: 28px; font-style: italic; font-weight: 400; }

.toast { border: 1px solid var(--lamplight); background: var(--panel); }

@media (prefers-reduced-motion: reduce) {
  * { animation: none !important; transition: none !important; }
}
