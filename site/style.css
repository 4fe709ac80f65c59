@import "stet/look";

@palette { color: #f5b942 }

/* It's always night in this room. */
:root:has(.dark), .dark {
  --gold: #ffcb66;
  --background: #171329;
  --foreground: #f4eee6;
  --card: #231d3c;
  --popover: #2c254a;
  --muted: #332b55;
  --accent: #3f3668;
  --muted-foreground: #b3aad1;
  --border: #3a3260;
  --input: #8b81bd;
  --secondary: #3f3668;
  --secondary-foreground: #f4eee6;
  --font-heading: "Iowan Old Style", "Palatino Linotype", Georgia, "Liberation Serif", serif;
}

.ink-red { --ink: #ee4d5f; }
.ink-orange { --ink: #f7862f; }
.ink-yellow { --ink: #efbf1c; }
.ink-green { --ink: #35b876; }
.ink-blue { --ink: #3b97f0; }
.ink-violet { --ink: #a56bf0; }

.panel { padding: 0.65rem 0.9rem; border-radius: 14px; background: var(--card); }
.panel h2 { font-size: 1.1rem; }
.panel :is(h2, p) { margin-block: 0 0.15rem; }

.panel select {
  display: inline-block;
  width: auto;
  height: 1.7rem;
  min-height: 0;
  padding-block: 0;
  border-color: transparent;
  background-color: var(--muted);
  font-size: 0.875rem;
  line-height: 1.2;
}

/* The habits can't be changed during the song, but they're still there to be read. */
.panel select:disabled { background: none; opacity: 1; }

.sentence { display: block; font-size: 0.875rem; font-weight: 400; line-height: 2rem; }

@media (prefers-reduced-motion: reduce) {
  svg * { transition: none !important; }
}
