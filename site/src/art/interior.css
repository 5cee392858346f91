.interior { position: absolute; inset: 0; width: 100%; height: 100%; }

.in-fifties { --fabric: #ef8f98; --carpet: #b9824d; }
.in-sixties { --fabric: #1f9a9a; --carpet: #c4533a; }
.in-seventies { --fabric: #74852a; --carpet: #7f8a2e; }
.in-eighties { --fabric: #8b52d1; --carpet: #3fb1b0; }
.in-nineties { --fabric: #f0b93a; --carpet: #c9b08d; }

.fabric { fill: var(--fabric); }
.carpet { fill: var(--carpet); }

.darkness, .glow { transition: opacity 0.6s var(--ripple); }
.darkness { fill: #131848; opacity: 0.64; }
.glow { opacity: 0; }
.lit .darkness { opacity: 0; }
.lit .glow { opacity: 1; }
