.deck { display: grid; gap: 0.5rem; }
.transport { display: flex; flex-wrap: wrap; align-items: center; gap: 0.25rem; }
.play { min-width: 6.2rem; border-radius: 2rem; font-weight: 700; }

.counter {
  min-width: 8.3rem;
  margin-left: auto;
  color: var(--muted-foreground);
  font-size: 0.85rem;
  font-variant-numeric: tabular-nums;
  text-align: right;
}

.rewinder { position: relative; flex: 1; display: flex; margin-left: 0.5rem; }

.takes {
  position: absolute;
  inset: 11px 6px;
  display: flex;
  overflow: hidden;
  border-radius: 5px;
}

.stretch { display: flex; flex-basis: 0; justify-content: end; min-width: 0; background: #453d6b; }
.stretch + .stretch { box-shadow: inset 2px 0 var(--card); }
.stretch.current { background: #8276bb; }
.looping { min-width: 3px; background: var(--gold); }

input {
  position: relative;
  width: 100%;
  height: 32px;
  margin: 0;
  appearance: none;
  background: none;
  cursor: ew-resize;
}

.rewinder:has(:disabled) { opacity: 0.4; }
input:disabled { opacity: 1; cursor: default; }

input::-webkit-slider-thumb {
  width: 12px;
  height: 24px;
  border: 2px solid var(--card);
  border-radius: 6px;
  appearance: none;
  background: #fff;
}

input::-moz-range-thumb { width: 8px; height: 20px; border: 2px solid var(--card); background: #fff; }

@media (width < 36rem) {
  .rewinder { order: 1; flex-basis: 100%; margin: 0; }
}
