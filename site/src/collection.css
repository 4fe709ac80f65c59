.collection { display: grid; gap: 0.5rem; }
header { display: flex; flex-wrap: wrap; align-items: baseline; justify-content: space-between; }
.sum, .tally { color: var(--muted-foreground); font-size: 0.85rem; font-variant-numeric: tabular-nums; }
strong { color: var(--foreground); }

.bin, .tally { display: flex; justify-content: space-between; margin: 0; padding: 0; list-style: none; }
.bin { padding: 0.3rem; border-radius: 2rem; background: var(--background); }
.bin li { display: grid; place-items: center; width: 2.1rem; height: 2.1rem; border-radius: 50%; background: var(--card); }
.bin :global(.swatch) { width: 1.6rem; height: 1.6rem; }
.tally li { display: flex; align-items: center; gap: 0.25rem; }
