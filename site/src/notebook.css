header { display: flex; align-items: center; gap: 2px }
h2 { margin: 0 auto 0 0; font: 700 1.45rem var(--font-heading); font-variant-numeric: lining-nums; white-space: nowrap }

@media (max-width: 34rem) {
  h2 { padding-left: 0.3rem; font-size: 1.25rem }
  button { height: 2.25rem; min-height: 0 }
  button.icon { flex-shrink: 1; min-width: 2.25rem }
}
