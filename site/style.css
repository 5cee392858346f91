@import "stet/look";

@palette { color: #ffcf6b }

:root {
  color-scheme: dark;
  --font-heading: "Iowan Old Style", "Palatino Linotype", Palatino, Georgia, serif;
  --radius: 10px;
  --lamplight: #ffd678;
  --ink: #3a2410;
  --timber: #33232a;

  /* One unit of the house's drawings. It's chosen so that the whole house fits the window. */
  --u: clamp(0.66px, min(100dvh / 830, (100vw - 440px) / 780), 1.5px);
}

body { background: linear-gradient(#0e1230, #1f2352 60%, #41336a); color: #eeeaf8; }

main { display: grid; justify-content: center; min-height: 100dvh; }

@media (prefers-reduced-motion: reduce) {
  * { animation: none !important; transition: none !important; }
}
