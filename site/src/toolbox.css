.toolbox { display: flex; flex-direction: column; padding: 0.3rem; }
button { flex: 1; width: 2.4rem; height: auto; min-height: 0; padding: 0; border-radius: 10px; }
.toolbox button :global(svg) { width: 1.4rem; height: 1.4rem; }
button[aria-pressed="true"] { background: var(--accent); box-shadow: inset 0 0 0 2px var(--gold); }
hr { margin: 0.3rem; }

/* The tools go in rows on a small screen, and beside the room on a phone that's held sideways. Both
   conditions have to match those in app.css. */
@media (width < 40rem), (height < 32rem) and (width >= 35rem) {
  .toolbox { order: 1; display: grid; grid-template-columns: repeat(6, 1fr); }
  button { width: auto; height: 2.6rem; }
  hr { visibility: hidden; }
}
