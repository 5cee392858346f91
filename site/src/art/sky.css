.sky { position: fixed; inset: 0; z-index: -1; width: 100%; height: 100%; }

.windows { fill: #2e2c5c; transition: fill 1.5s 0.6s; }
.lit .windows { fill: #e9b65c; }

.firework {
  opacity: 0;
  stroke: hsl(calc(40 + var(--turn) * 130) 100% 75%);
  stroke-width: 3;
  stroke-linecap: round;
  animation: burst 2.6s ease-out calc(0.5s + var(--turn) * 0.35s) 3;
}

@keyframes burst {
  0% { opacity: 1; transform: scale(0.05); }
  40% { opacity: 0.9; transform: scale(1); }
  75%, 100% { opacity: 0; transform: translateY(22px) scale(1.15); }
}
