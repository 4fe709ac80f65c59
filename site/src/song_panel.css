#song { display: grid; gap: 0.5rem; align-self: start; outline: none; }
header { display: flex; flex-wrap: wrap; align-items: baseline; justify-content: space-between; }
.length { color: var(--muted-foreground); font-size: 0.85rem; font-variant-numeric: tabular-nums; }
ol { margin: 0; padding: 0; list-style: none; }
li { display: flex; align-items: center; gap: 0.15rem; padding-block: 0.2rem; }
.title { flex: 1; min-width: 0; overflow-wrap: anywhere; }
