/* It's as tall as the tray, so that nothing else moves when one replaces the other. */
.celebration {
  display: grid;
  align-content: space-evenly;
  min-height: var(--tray-height);
  border-radius: 12px;
  background: radial-gradient(at top, #ffd67838, #ffd6780a 75%);
  line-height: 1.2;
  text-align: center;
  animation: appear 0.6s ease-out;
}

h2 { margin: 0; color: var(--lamplight); font-size: 28px; font-style: italic; font-weight: 400; }
h2.silver { color: var(--silver); }
.chain { margin: 0; font-size: 13px; font-weight: 700; }
.buttons { display: flex; justify-content: center; gap: 6px; }

@keyframes appear {
  from { opacity: 0; scale: 0.94; }
}
