header { grid-area: masthead; align-self: end; display: grid; gap: 14px; padding-block: 16px; }

h1 { margin: 0; font-size: 52px; font-weight: 400; letter-spacing: -0.02em; line-height: 1; }
h1 em { display: block; color: var(--lamplight); }

.tagline { margin: 0; color: var(--faint); font-size: 15px; }

nav { display: flex; align-items: center; }
.difficulty { flex: 1; margin-left: 12px; color: var(--faint); font-size: 14px; }

/* Here it's one row of buttons high, as --bars in layout.css assumes. */
@media (width < 900px) {
  header { display: flex; align-items: center; justify-content: space-between; gap: 4px; padding: var(--masthead-top) 6px 0 12px; }
  h1 { font-size: min(5.4vw, 32px, 48 * var(--u)); }
  h1 em { display: inline; }
  .tagline, .difficulty, .label { display: none; }
  nav button { width: 32px; padding: 0; }
}
