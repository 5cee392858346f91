/* It's this high whether or not there's a notice, so that one never moves the keys. */
.refunds { height: var(--refunds-height); }

p {
  margin: 0;
  border-radius: 8px;
  background: var(--lamplight);
  color: var(--ink);
  font-size: min(12.5px, 3.2vw);
  line-height: var(--refunds-height);
  text-align: center;
  white-space: nowrap;
  animation: flash 0.5s ease-out;
}

@keyframes flash {
  from { background: white; }
}

/* A phone on its side can scroll the workbench out of view, but has empty sky beside the house. */
@media (560px <= width < 900px) and (height <= 520px) {
  .refunds { position: fixed; top: 8px; left: 4px; width: calc(50vw - 209px); height: auto; }
  p { padding: 4px; line-height: 1.3; white-space: normal; }
}
