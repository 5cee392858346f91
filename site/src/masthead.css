header { grid-area: masthead; align-self: end; display: grid; gap: 14px; padding-block: 16px; }

h1 { margin: 0; font-size: 52px; font-weight: 400; letter-spacing: -0.02em; line-height: 1; }
h1 em { display: block; color: var(--lamplight); }

.tagline { margin: 0; color: var(--faint); font-size: 15px; }

nav { display: flex; align-items: center; }
.difficulty { flex: 1; margin-left: 12px; color: var(--faint); font-size: 14px; }

@media (width < 900px) {
  header { gap: 4px; padding: 10px 10px 0; }
  h1 { font-size: 26px; text-align: center; }
  h1 em { display: inline; }
  .tagline { font-size: 13px; line-height: 1.3; text-align: center; text-wrap: balance; }
}
