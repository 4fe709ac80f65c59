/* No finger comes down twice on the very same pixel. */
.shield { position: fixed; z-index: 1; width: 64px; height: 64px; translate: -50% -50%; }
