#song { display: grid; gap: 0.5rem; align-self: start; outline: none; }
header { display: flex; flex-wrap: wrap; align-items: baseline; justify-content: space-between; }
.length { color: var(--muted-foreground); font-size: 0.85rem; font-variant-numeric: tabular-nums; }
ol { margin: 0; padding: 0; list-style: none; }
li { display: flex; align-items: center; gap: 0.15rem; padding-block: 0.2rem; }
.title { flex: 1; min-width: 0; overflow-wrap: anywhere; }

.now-playing { min-height: 6rem; box-shadow: inset 0 0 0 2px var(--gold), 0 0 24px #ffcb6630; }
.now-playing h2 { display: flex; align-items: center; gap: 0.5rem; color: var(--gold); }
.now-playing p { color: var(--muted-foreground); font-size: 0.83rem; overflow-wrap: anywhere; }
progress { display: block; width: 100%; margin-top: 0.3rem; }
