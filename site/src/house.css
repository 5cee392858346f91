.house { grid-area: house; align-self: end; width: calc(744 * var(--u)); max-width: 100%; }
.floors { padding: calc(6 * var(--u)) calc(12 * var(--u)); background: var(--timber); }
