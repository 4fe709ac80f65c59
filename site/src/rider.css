.rider { transition: translate var(--beat) linear; }

.shadow { fill: #3b204038; }
.skirt { fill: #23213a; }
.lid { fill: #4b4d70; }
.ring { fill: #5f6389; stroke: #383a59; stroke-width: 1.5; }
.bumper { fill: none; stroke: #7ff0dc; stroke-width: 5; stroke-linecap: round; }

.cat.mirrored { scale: -1 1; }
.fur { fill: #f2a04c; stroke: #7d3f1c; stroke-width: 1.3; stroke-linejoin: round; }
.bib { fill: #fff6e8; }
.pink { fill: #ee7f8a; }
.eye { fill: #e6fbc4; }
.pupil { fill: #2a1c2c; }
.tail, .stripes, .lines { fill: none; stroke-linecap: round; }
.stripes { stroke: #c76b26; stroke-width: 2; }
.lines { stroke: #55301f; stroke-width: 1.5; }
.lines.thin { stroke-width: 0.8; }
.tail { stroke: #de8535; stroke-width: 6.5; transform-origin: -10px 4px; }
.snore { fill: #5b4a8c; font-size: 15px; font-weight: 700; font-style: italic; }

.paw { translate: 0 -9px; }
.head { translate: 3px -27px; transition: translate 0.25s, rotate 0.25s; }
.asleep .head { translate: 6px -17px; rotate: 12deg; }

@media (prefers-reduced-motion: no-preference) {
  .cat:not(.asleep) .tail { animation: swish 0.7s ease-in-out infinite alternate; }
  .paw { animation: swipe var(--beat) ease-out; }
  .jolt { animation: jolt calc(var(--beat) / 2) calc(var(--beat) / 2); }
  .jolt.again { animation-name: jolt-back; }
}

@keyframes swish { to { rotate: -18deg; } }
@keyframes swipe { 0%, 20% { scale: 0.2 1; } 55% { scale: 1.2 1; } }
@keyframes jolt { 30% { rotate: 9deg; translate: 0 -5px; } }
@keyframes jolt-back { 30% { rotate: -9deg; translate: 0 -5px; } }
