.page {
  /* The room is as large as it can be while the tape still fits in the window below it. */
  --stage-width: max(39rem, (100dvh - 14.2rem) * 1.25 + 3.5rem);
  --side-width: 26rem;

  max-width: calc(var(--stage-width) + var(--side-width) + 2.75rem);
  margin: auto;
  padding: 0 1rem 0.75rem;
}

header { display: flex; flex-wrap: wrap; align-items: center; gap: 0 1rem; padding: 0.7rem 0; }
h1 { margin: 0; color: var(--gold); font-size: 1.65rem; font-style: italic; }
header p { margin: 0; color: var(--muted-foreground); }
.actions { display: flex; flex-wrap: wrap; margin-left: auto; }

main {
  display: grid;
  grid-template-columns: minmax(0, 1fr) var(--side-width);
  gap: 0.6rem 0.75rem;
  padding: 0;
}

.stage, aside { display: flex; flex-direction: column; gap: 0.6rem; }
aside :global(.panel) { flex-grow: 1; align-content: center; }
.workbench { display: grid; grid-template-columns: auto minmax(0, 1fr); gap: 0.5rem; }
.picture { position: relative; }

.invitation {
  position: absolute;
  top: 9%;
  left: 50%;
  translate: -50% -50%;
  padding: 0.2em 0.9em;
  border-radius: 2rem;
  background: #171329d9;
  font: italic clamp(0.95rem, 1.5vw, 1.3rem) var(--font-heading);
  white-space: nowrap;
}

@media (width < 60rem) {
  .page { max-width: 46rem; padding-inline: 0.6rem; }
  main { grid-template-columns: minmax(0, 1fr); }
  .actions { flex-basis: 100%; justify-content: space-between; margin-top: 0.4rem; }
}

@media (width < 40rem) {
  .workbench { grid-template-columns: minmax(0, 1fr); }
  .actions > :global(button) { flex-direction: column; gap: 0.1rem; height: auto; padding: 0.3rem 0.4rem; font-size: 0.8rem; }
}

/* On a phone held sideways, the tools and the tape go beside the room, where a swipe can scroll.
   A media query can't be given a name, so deck.css and toolbox.css repeat this one. Change all three
   together. */
@media (height < 32rem) and (width >= 35rem) {
  .page { max-width: 54rem; padding-inline: 0.6rem; }
  header { flex-wrap: nowrap; gap: 0.5rem; height: 3.2rem; padding: 0; }
  h1 { font-size: 1.2rem; line-height: 1; }
  header p { display: none; }
  .actions { flex: none; margin-top: 0; }
  .actions > :global(button) { padding-inline: 0.4rem; font-size: 0.85rem; }
  main { grid-template-columns: minmax(0, 1fr); }

  .stage {
    display: grid;
    grid-template: auto 1fr / min((100svh - 3.6rem) * 1.27, 53%) minmax(0, 1fr);
    align-items: start;
    gap: 0.4rem 0.6rem;
  }

  .workbench { display: contents; }
  .picture { grid-area: 1 / 1 / span 2; }
}
