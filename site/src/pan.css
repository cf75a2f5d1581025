.pan {
  --single: var(--drop);
  --crowded: var(--lamp);
  color: var(--drop);
  border-radius: 50%;
}

svg {
  display: block;
  width: 100%;
  height: auto;
  overflow: visible;
  filter: drop-shadow(0 3px 3px #0008);
}

.handle { stroke: #9c5c2e; stroke-width: 9; stroke-linecap: round }
.rim { fill: var(--copper); stroke: #f3bd8a; stroke-width: 1.2 }
.water { fill: #143a50; stroke: #7a431e; stroke-width: 1.5 }

text {
  fill: var(--paper);
  font: 700 20px var(--font-heading);
  font-variant-numeric: lining-nums;
  text-anchor: middle;
}
