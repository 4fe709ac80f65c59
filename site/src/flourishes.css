.ripple { fill: var(--ink); fill-opacity: 0.3; stroke: var(--ink); stroke-width: 2; }
.ripple, .gulp { opacity: 0; }

@media (prefers-reduced-motion: no-preference) {
  .ripple { animation: ripple calc(var(--beat) * 3) calc(var(--beat) / 2) ease-out; }
  .gulp { animation: gulp var(--beat) linear; }
  .landing { animation: landing var(--beat) linear; }
}

@keyframes ripple {
  from { opacity: 0.9; }
  to { scale: 2.8; }
}

@keyframes gulp {
  0%, 40% { opacity: 1; scale: 1; }
  100% { opacity: 1; scale: 0; rotate: 120deg; }
}

@keyframes landing {
  0%, 30% { translate: var(--from-x) var(--from-y); scale: 0; }
  65% { translate: calc(var(--from-x) / 2) calc(var(--from-y) / 2 - 30px); scale: 1.25; }
}
