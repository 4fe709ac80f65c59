.help { width: min(38rem, 100vw - 1.5rem); max-width: none; }
header { display: flex; align-items: center; justify-content: space-between; }
strong { color: var(--gold); }
.keys { display: block; columns: 9rem; column-gap: 2rem; }
