/* The browser closes a <select> just before it delivers the press, so this lingers for a frame. */
.cover {
  position: absolute;
  inset: 0;
  visibility: var(--cover, hidden);
  touch-action: none;
  transition: visibility 1ms;
}

/* With .cover in this selector, the browser would restyle the whole page on every beat. */
:global(.page:has(:is([aria-expanded="true"], select:open))) { --cover: visible; }
