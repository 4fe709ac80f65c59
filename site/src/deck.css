.deck { display: flex; flex-wrap: wrap; align-items: center; gap: 0.25rem; }
.deck > :global(#roll) { margin-bottom: 0.25rem; }
.play { min-width: 6.2rem; border-radius: 2rem; font-weight: 700; }

.take-choice {
  width: auto;
  min-width: 10.5rem;
  padding-block: 0;
  border-color: transparent;
  background-color: var(--muted);
}

/* No take can be chosen during the song, but the counter is still there to be read. */
.take-choice:disabled { background: none; opacity: 1; }
.counter { font-size: 0.85rem; font-variant-numeric: tabular-nums; line-height: 1.1; white-space: normal; }

.rewinder { position: relative; flex: 1; display: flex; margin-left: 0.5rem; }

.takes {
  position: absolute;
  inset: 11px 6px;
  display: flex;
  overflow: hidden;
  border-radius: 5px;
}

.stretch { display: flex; flex-basis: 0; justify-content: end; min-width: 0; background: #453d6b; }
.stretch + .stretch { box-shadow: inset 2px 0 var(--card); }
.stretch.current { background: #8276bb; }
.looping { min-width: 3px; background: var(--gold); }

input {
  position: relative;
  width: 100%;
  height: 32px;
  margin: 0;
  appearance: none;
  background: none;
  cursor: ew-resize;
}

.rewinder:has(:disabled) { opacity: 0.4; }
input:disabled { opacity: 1; cursor: default; }

input::-webkit-slider-thumb {
  width: 12px;
  height: 24px;
  border: 2px solid var(--card);
  border-radius: 6px;
  appearance: none;
  background: #fff;
}

input::-moz-range-thumb { width: 8px; height: 20px; border: 2px solid var(--card); background: #fff; }

/* The deck is narrow on a small screen, and beside the room on a phone that's held sideways. That
   second condition has to match the one in app.css. */
@media (width < 36rem), (height < 32rem) and (width >= 35rem) {
  .rewinder { order: 1; flex-basis: 100%; margin: 0; }
  .take-choice { flex: 1; min-width: 5.5rem; padding-inline: 0.4rem 1.5rem; }
  .counter { font-size: 0.8rem; }
}
