.between {
  position: relative;
  display: flex;
  align-items: center;
  justify-content: space-between;
  height: calc(var(--between-units) * var(--u));
  padding-inline: calc(6 * var(--u));
}

p {
  width: calc(50% - 158 * var(--u));
  margin: 0;
  font-size: max(10.5px, 13 * var(--u));
  line-height: 1.1;
  text-wrap: balance;
}

.cause { color: #d3b8a6; font-family: var(--font-heading); font-style: italic; }
.effect { color: #ffeacb; font-weight: 600; text-align: right; }

svg {
  position: absolute;
  z-index: 1;
  left: 50%;
  translate: -50%;
  width: calc(340 * var(--u));
  height: 100%;
  overflow: visible;
  pointer-events: none;
}

.thread, .mark { fill: none; stroke: var(--paint); stroke-width: 2.5; stroke-linecap: round; }
.thread { transition: stroke-width 0.2s; }
.traced { stroke-width: 5.5; }

.fallen { rotate: 28deg; animation: tumble 0.7s ease-out var(--ripple) backwards; }

@keyframes tumble {
  0% { opacity: 0; translate: 0 -50px; rotate: -120deg; }
  55% { opacity: 1; translate: 0 2px; }
  75% { translate: 0 -5px; }
}

/* Two lines have to fit between the rooms. */
@media (width < 900px) {
  p { font-size: max(min(10.5px, 20 * var(--u)), 13 * var(--u)); line-height: 1; }
}
