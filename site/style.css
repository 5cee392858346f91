@import "stet/look";

@palette { color: #ffcf6b; gray: cool }

:root {
  color-scheme: dark;
  --font-heading: "Iowan Old Style", "Palatino Linotype", Palatino, Georgia, serif;
  --radius: 10px;
  --lamplight: #ffd678;
  --silver: #d5dcea;
  --ink: #3a2410;
  --faint: #b9b8dc;
  --panel: #171a3c;
  --timber: #33232a;

  /* One unit of the house's drawings. It's chosen so that the whole house fits the window. */
  --u: clamp(0.58px, min(max(100dvh, 620px) / 862, (100vw - 420px) / 830), 1.5px);
}

body { background: linear-gradient(#0e1230, #1f2352 60%, #41336a); color: #eeeaf8; }

main {
  display: grid;
  grid-template: "masthead house" auto "workbench house" auto / 390px auto;
  justify-content: center;
  column-gap: calc(48 * var(--u));
  min-height: 100dvh;
  overflow-x: clip;
  isolation: isolate;
}

/* Stet's own notices are light, and their buttons have dark letters. */
button:not(.plain, .ghost, .primary, :where(#notices *)) { background: #3b3e6e; }
button:not(.plain, .ghost, .primary, :where(#notices *)):hover { background: #4a4e88; }
button.ghost { color: #d9d7f2; }

h2 { font-family: var(--font-heading); }

dialog { border: 1px solid #ffffff1c; background: var(--panel); }
dialog header { display: flex; align-items: center; justify-content: space-between; }
dialog h2 { margin: 0; color: var(--lamplight); font-size: 28px; font-style: italic; font-weight: 400; }

.toasts { --toasts-inset: 1rem 1rem auto auto; }
.toast { border: 1px solid var(--lamplight); background: var(--panel); }

@media (width < 900px) {
  /* A phone shows only the middle of each room, so that the letters stay large enough to tap. */
  :root {
    /* The masthead and the workbench take this much of a touch screen, and the house has the rest. */
    --bars: 314px;
    --u: min(100vw / 580, max(0.53px, (100svh - var(--bars)) / 840));
    scroll-padding-bottom: 250px;
  }

  main {
    grid-template: "masthead" auto "house" 1fr "workbench" auto / min(100%, max(394px, 744 * var(--u)));
  }
}

/* On a short phone the house is 632 units high, since it loses its roof, its stone and some floor. */
@media (width < 900px) and (520px < height < 760px) {
  :root {
    --bars: 284px;
    --u: min(100vw / 580, max(0.5px, (100svh - var(--bars)) / 632));
  }

  /* With no roof to hang over, Share's toast would cover the 1950s. */
  .toasts { --toasts-inset: -6px 1rem auto auto; }
}

@media (prefers-reduced-motion: reduce) {
  * { animation: none !important; transition: none !important; }
}
