/* Its heights are set in layout.css, which adds them up to fit a phone. */
.workbench {
  grid-area: workbench;
  align-self: start;
  display: grid;
  gap: var(--workbench-gap);
  padding: var(--workbench-top) 16px var(--workbench-bottom);
  border: var(--workbench-border) solid #ffffff1c;
  border-radius: 16px;
  background: var(--panel);
  box-shadow: 0 12px 32px #0005;
}

p { margin: 0; }

/* It's one row of buttons high, as --bars in layout.css assumes. */
.tools { display: flex; align-items: center; }
.repairs { display: flex; flex: 1; align-items: center; gap: 3px; }
.count { margin-left: 4px; font-size: 13px; font-weight: 600; line-height: 1.1; }

/* The count fits under the bulb's icon, so that nothing moves when it appears. */
.bulb { position: relative; display: grid; justify-items: center; min-width: 44px; }

.hints {
  position: absolute;
  top: calc(50% + 9px);
  color: var(--lamplight);
  font-size: 11px;
  line-height: 1;
  white-space: nowrap;
  pointer-events: none;
}

.hammer {
  display: grid;
  flex: none;
  place-items: center;
  width: 26px;
  height: 26px;
  border: 1px solid var(--lamplight);
  border-radius: 50%;
  background: var(--lamplight);
  color: var(--ink);
  transition: all 0.35s;
}

.spent { border: 1px dashed #7c7da8; background: transparent; color: #7c7da8; rotate: 70deg; }

/* It has room for three lines, or two on a phone, so that the keys don't jump as it changes. */
.advice {
  min-height: calc(var(--advice-ems) * 1em);
  font-family: var(--font-heading);
  font-size: var(--advice-font-size);
  line-height: 1.35;
}

.notice { color: var(--lamplight); }

.tray { display: grid; gap: var(--key-gap); min-height: var(--tray-height); }
.tray small { color: var(--faint); text-align: center; }
.keys { display: flex; justify-content: center; gap: 4px; }

.key {
  display: grid;
  place-items: center;
  width: calc(10% - 3.6px);
  height: var(--key-height);
  min-height: 0;
  border-radius: 6px;
  background: #3b3e6e;
  box-shadow: 0 3px #23254b;
  color: #f4efff;
  font-size: 17px;
  font-weight: 700;
  touch-action: manipulation;
  transition: background 0.2s;
}

.key:hover { filter: brightness(1.15); }
.key:active { translate: 0 2px; box-shadow: none; }
.helpful { background: var(--lamplight); box-shadow: 0 3px #a9772c, 0 0 12px #ffd67866; color: var(--ink); }
.erase, .done { width: calc(15% - 3.4px); font-size: 14px; }
.done { display: grid; }

.done button {
  min-width: 0;
  min-height: 0;
  height: auto;
  padding: 0;
  border: 2px solid var(--lamplight);
  border-radius: 6px;
  color: var(--lamplight);
  font-weight: 700;
}

@media (width < 900px) {
  .workbench { padding-inline: 8px; border-radius: 16px 16px 0 0; }
  .advice { font-size: min(var(--advice-font-size), 3.9vw); }
  .tray small { display: none; }
}

@media (width < 900px) and (height > 520px) {
  .workbench { position: sticky; bottom: 0; z-index: 3; }
}

/* Four hammers of the usual size wouldn't fit beside the tools. */
@media (width < 360px) {
  .repairs { gap: 1px; }
  .hammer { width: 18px; height: 18px; font-size: 11px; }
}
