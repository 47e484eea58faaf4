.arrows { position: absolute; width: 1px; max-width: none; height: 1px; overflow: visible; }

.arrow { color: light-dark(#8c92a8, #767c94); transition: opacity 0.15s; }
.arrow.proposed { color: var(--proposed); }
.arrow.blocked { color: var(--blocked); }
.arrow.blocked .line { stroke-width: 2; stroke-dasharray: 1 5; }
.arrow.spent:not(.lit, .fresh) { color: light-dark(#d0d3e0, #3a3e50); }
.arrow.accepted { color: var(--accepted); }
.line { fill: none; stroke: currentColor; stroke-width: 1.6; stroke-linecap: round; }
.head { fill: currentColor; }
.arrow:is(.proposed, .accepted) .line { stroke-width: 3.5; }

.halo { fill: none; stroke: transparent; stroke-width: 18; stroke-linecap: round; cursor: pointer; }
.arrow:is(:hover, .selected) .halo { stroke: color-mix(in oklab, currentColor 16%, transparent); }
.arrow.drawing { color: var(--foreground); pointer-events: none; }
.arrow.drawing .line { stroke-width: 2.5; }

.erase {
  position: absolute;
  display: grid;
  place-items: center;
  width: 30px;
  height: 30px;
  border-radius: 50%;
  background: var(--blocked);
  color: var(--card);
  translate: -50% -50%;
}

.dimmed { opacity: 0.25; }
.arrow.lit .line { stroke-width: 3.5; }
.arrow.lit.open { color: var(--foreground); }

@media (prefers-reduced-motion: no-preference) {
  .arrow.lit .line { stroke-dasharray: 9 7; animation: flow 0.7s linear infinite; }
}

@keyframes flow {
  to { stroke-dashoffset: -16; }
}

.missing { color: light-dark(#b87400, #f2b84b); pointer-events: none; }
.missing .line { stroke-width: 3.5; stroke-dasharray: 1 8; }
