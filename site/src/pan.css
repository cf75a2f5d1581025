.pan {
  --single: var(--drop);
  --crowded: var(--lamp);
  color: var(--drop);
  border-radius: 50%;
  cursor: pointer;
  transition: scale 120ms;
}

svg {
  display: block;
  width: 100%;
  height: auto;
  overflow: visible;
  filter: drop-shadow(0 3px 3px #0008);
}

.handles { fill: none; stroke: #b46f39; stroke-width: 4 }
.rim { fill: var(--copper); stroke: #f3bd8a; stroke-width: 1.2 }
.water { fill: var(--deep-water); stroke: #7a431e; stroke-width: 1.5 }

text {
  fill: var(--paper);
  font: 700 20px var(--font-heading);
  font-variant-numeric: lining-nums;
  text-anchor: middle;
}

.sign { fill: var(--drop) }
.playhead { fill: #fff2; stroke: white; stroke-width: 1.4 }
.hinted { fill: none; stroke: var(--hinted); stroke-width: 3 }
.pan:hover { scale: 1.04 }
[aria-pressed="true"] svg { filter: drop-shadow(0 0 9px #ffc670cc) }
[aria-pressed="true"] .rim { fill: var(--lamp) }

.ripple { fill: none; opacity: 0 }
.ripple.single { stroke: var(--drop); stroke-width: 2.5 }
.ripple.crowded { stroke: var(--lamp); stroke-width: 9; stroke-dasharray: 4 5 }

@media (prefers-reduced-motion: no-preference) {
  .ripple { animation: ripple 340ms ease-out }
}

@keyframes ripple {
  from { scale: 0.15; opacity: 1 }
}

.matched { fill: var(--moss); stroke: #d6f5df; stroke-width: 1.2 }
.matched path { stroke-width: 2.6; stroke-linecap: round; stroke-linejoin: round }

/* A pan is a picture with its own ground, so it keeps its colors in a high-contrast theme. */
@media (forced-colors: active) {
  svg { forced-color-adjust: none; color: var(--drop) }
  svg :global(.crowded) { fill: var(--crowded) }
}
