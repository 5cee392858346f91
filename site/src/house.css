.house {
  grid-area: house;
  align-self: end;
  width: calc(744 * var(--u));
  max-width: 100%;
}

.floors {
  padding: calc(8 * var(--u)) calc(12 * var(--u)) calc(10 * var(--u));
  background: var(--timber);
  transition: box-shadow 1.4s;
}

.lit .floors { box-shadow: 0 0 calc(110 * var(--u)) #ffb94f88; }

/* This is the stone that the house stands on. */
.house::after {
  content: "";
  display: block;
  height: calc(18 * var(--u));
  margin-inline: calc(-8 * var(--u));
  border-radius: 3px 3px 0 0;
  background: repeating-linear-gradient(90deg, #46425f 0 calc(5% - 2px), #2a2742 0 5%);
}

@media (width < 900px) and (520px < height < 760px) {
  .house { width: 100%; }
  .house::after { display: none; }

  /* The 1990s' repairs hang their tags in the space at the bottom. */
  .floors { padding-block: calc(5 * var(--u)) calc(17 * var(--u)); border-radius: 8px 8px 0 0; }
}
