#songbook { outline: none; }
ol { margin: 0; padding: 0; list-style: none; }

li {
  display: flex;
  flex-wrap: wrap;
  align-items: center;
  gap: 0.4rem 0.75rem;
  padding: 0.6rem 0;
}

li + li { border-top: 1px solid var(--border); }
.about { flex: 1 1 9rem; min-width: 0; }
h3 { margin: 0; color: var(--gold); font-size: 1rem; overflow-wrap: anywhere; }
.about p { margin: 0; color: var(--muted-foreground); font-size: 0.83rem; line-height: 1.35; }
.buttons { display: flex; flex-basis: 100%; flex-wrap: wrap; align-items: center; gap: 0.25rem; }
.uses { margin-left: auto; color: var(--muted-foreground); }

.tune { flex: 2 1 9rem; width: 0; height: 3.4rem; padding: 0.3rem; border-radius: 8px; background: var(--background); }
.tune path { stroke: var(--ink); stroke-width: 0.8; }

.damage { display: flex; align-items: center; justify-content: space-between; margin-block: 0.4rem; }
