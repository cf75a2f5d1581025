header { display: flex; align-items: center; gap: 2px }
h2 { margin: 0 auto 0 0; font: 700 1.45rem var(--font-heading); font-variant-numeric: lining-nums; white-space: nowrap }
