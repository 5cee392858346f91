.star-label { font-size: 13px; font-weight: 700; white-space: nowrap; }
.gold { color: var(--lamplight); }
.silver { color: var(--silver); }
