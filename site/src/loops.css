.loops { display: flex; align-items: center; gap: 0.75rem; min-height: 6rem; transition: box-shadow 0.4s; }
.loops.grooving { box-shadow: inset 0 0 0 2px var(--gold), 0 0 24px #ffcb6630; }
.verdict { flex: 1; }
h2 { display: flex; align-items: center; gap: 0.5rem; }
.grooving h2 { color: var(--gold); }
p { color: var(--muted-foreground); font-size: 0.83rem; line-height: 1.35; }
.buttons { display: grid; gap: 0.3rem; }
