.room {
  position: relative;
  height: calc(var(--room-units) * var(--u));
  background: #39406b;
}

h2, .verdict {
  position: absolute;
  top: calc(6 * var(--u));
  margin: 0;
  padding: 0.1em 0.55em;
  border-radius: 1em;
  background: rgb(18 20 48 / 0.8);
  color: #dfe2fa;
  line-height: 1.4;
  transition: background 0.5s, color 0.5s;
}

h2 { left: calc(6 * var(--u)); font-size: max(13px, 16 * var(--u)); }

.verdict {
  right: calc(6 * var(--u));
  display: flex;
  align-items: center;
  gap: 0.2em;
  font-size: max(11px, 12 * var(--u));
}

.lit h2, .lit .verdict { background: var(--timber); color: var(--lamplight); }

.board {
  position: absolute;
  z-index: 2;
  top: calc(7 * var(--u));
  left: 50%;
  translate: -50%;
  display: flex;
  padding: calc(2 * var(--u)) calc(4 * var(--u));
  border-radius: calc(12 * var(--u));
  background: #23274d;
  box-shadow: 0 0 0 calc(2 * var(--u)) #5b5a80, 0 calc(4 * var(--u)) calc(6 * var(--u)) #0005;
  transition: background 0.5s, box-shadow 0.5s;
  transition-delay: var(--ripple);
}

.lit .board {
  background: #fff7e2;
  box-shadow: 0 0 0 calc(2 * var(--u)) #c9975a, 0 0 calc(22 * var(--u)) #ffe9a8aa;
}

/* The width is the spacing that threads.stet draws with. */
.peg {
  position: relative;
  width: calc(68 * var(--u));
  height: calc(76 * var(--u));
  min-height: 0;
  padding: calc(2 * var(--u));
  border-radius: calc(10 * var(--u));
  cursor: pointer;
  touch-action: manipulation;
}

.peg svg { display: block; width: 100%; height: 100%; overflow: visible; }
.peg:hover { background: rgb(160 150 170 / 0.2); }

.peg[aria-pressed="true"] {
  background: rgb(255 214 120 / 0.16);
  outline: max(2px, 2.5 * var(--u)) solid var(--lamplight);
  outline-offset: -3px;
}

.lit .peg[aria-pressed="true"] { outline-color: #8a5a2b; }

.bare { fill: var(--paint); stroke: #0005; stroke-width: 3; }

.letter {
  transform-origin: 50% 10%;
  animation: swing-in 0.55s ease-out var(--ripple) backwards;
}

@keyframes swing-in {
  0% { opacity: 0; transform: translateY(-22px) rotate(-14deg); }
  40% { opacity: 1; transform: rotate(8deg); }
  70% { transform: rotate(-4deg); }
}

.tag {
  position: absolute;
  top: 92%;
  left: 50%;
  translate: -50%;
  rotate: -4deg;
  padding: 0 0.5em;
  border-radius: 2px;
  background: #f0d49a;
  box-shadow: 0 1px 2px #0007;
  color: var(--ink);
  font-size: max(10px, 12 * var(--u));
  font-weight: 700;
  line-height: 1.45;
  white-space: nowrap;
}
