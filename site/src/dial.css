.blank { fill: none; stroke: currentColor; stroke-width: 0.9; opacity: 0.55 }
.silent { fill: currentColor; opacity: 0.5 }
.single { fill: var(--single, var(--water)) }
.crowded { fill: var(--crowded, var(--rust)) }

svg { display: block; width: 100%; height: auto; fill: currentColor }
.hours { fill: none; stroke: currentColor; stroke-width: 3.4; stroke-dasharray: 0 1; stroke-linecap: round; opacity: 0.4 }
polygon { fill-opacity: 0.1; stroke: currentColor; stroke-width: 2; stroke-opacity: 0.55; stroke-linejoin: round }

.may { fill: none; stroke: currentColor; stroke-width: 2.2 }
.cannot { opacity: 0.4 }

/* A line would cross the caption, so it has a gap in the middle. */
.line { stroke-dasharray: 16 42 16 0 }

text { text-anchor: middle; dominant-baseline: central; font-weight: 700 }
.caption { font-size: 28px }
.detailed text { stroke: var(--halo, #c4e0e8); stroke-width: 3.5; stroke-linejoin: round; paint-order: stroke }
.detailed .caption { font-size: 15px; translate: 0 -7px }
.detail { font-size: 13px; font-weight: 400 }

/* On a small tile, the words take more of the room. */
@container (max-width: 4rem) {
  .detailed .caption { font-size: 21px; translate: 0 -9px }
  .detail { font-size: 19px; translate: 0 3px }
}

/* A high-contrast theme recolors text and grounds, but not a drawing's own paint. */
@media (forced-colors: active) {
  .single, .crowded { fill: currentColor }
  .blank, .silent, .hours, .cannot { opacity: 1 }
}
