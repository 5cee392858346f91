/* Anything that adds to its height belongs in --house-units, in layout.css. */
.house {
  grid-area: house;
  align-self: end;
  width: var(--house-width);
  max-width: 100%;
}

.floors {
  padding-block: calc(var(--over-rooms-units) * var(--u)) calc(var(--under-rooms-units) * var(--u));
  padding-inline: calc(12 * var(--u));
  border-radius: var(--floors-radius);
  background: var(--timber);
  transition: box-shadow 1.4s;
}

.lit .floors { box-shadow: 0 0 calc(110 * var(--u)) #ffb94f88; }

/* This is the stone that the house stands on. */
.house::after {
  content: "";
  display: var(--roof-and-stone-display);
  height: calc(var(--stone-units) * var(--u));
  margin-inline: calc(-8 * var(--u));
  border-radius: 3px 3px 0 0;
  background: repeating-linear-gradient(90deg, #46425f 0 calc(5% - 2px), #2a2742 0 5%);
}
