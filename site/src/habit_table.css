.habits { border: 0; border-radius: 0; background: none; }

.habits :global(:is(th, td)) {
  height: auto;
  padding: 2px 0;
  border: 0;
  background: none;
  box-shadow: none;
}

.habits :global(th) { color: var(--muted-foreground); font-size: 0.78rem; font-weight: 400; }
.name { display: flex; align-items: center; gap: 0.45rem; }
.name small { color: var(--muted-foreground); }
