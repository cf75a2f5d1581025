.strip { display: grid; grid-template-columns: 5.9rem repeat(12, minmax(0, 1fr)) }
.yours, .others { margin-bottom: 0.4rem }

.numbers { color: var(--faint-ink); font-size: 0.72rem; text-align: center }
.numbers span { border-radius: 6px 6px 0 0 }
.numbers span:first-child { padding-right: 0.6rem; text-align: right }

.play {
  display: flex;
  align-items: center;
  justify-content: start;
  gap: 0.25rem;
  min-height: 1.8rem;
  margin-right: 0.25rem;
  padding-left: 0.3rem;
  border-radius: 7px;
  font-size: 0.82rem;
  text-transform: capitalize;
  white-space: nowrap;
  cursor: pointer;
}

.play :global(svg) { width: 0.75rem; height: 0.75rem; fill: currentColor }
.clue .play { font-weight: 700 }
.play:hover { background: var(--rule) }
.play[aria-pressed="true"] { background: var(--lamp) }

.cell { display: grid; place-items: center; padding: 0 2px; border-radius: 0 }
.tried { background: #d3e6ea }

/* A clue is written on dark water, just as it is in its pan. */
.clue .cell {
  --single: var(--drop);
  --crowded: var(--lamp);
  color: var(--drop);
  background: var(--deep-water);
}

.clue .cell:nth-child(2) { border-top-left-radius: 7px }
.clue .cell:last-child { border-top-right-radius: 7px }
.clue .tried { background: #2a6585 }
:is(.yours, .others) .cell { border-bottom: 1px solid var(--rule) }
.cell.too-many { --single: white; --crowded: white; color: white; background: #c2372a }
.cell.may-be-more { position: relative; background: #ffe8b8 }
.may-be-more :global(svg) { translate: -2px 3px }

.may-be-more::before {
  content: "+";
  position: absolute;
  inset: 0 0 auto auto;
  width: 11px;
  border-radius: 0 0 0 7px;
  color: var(--paper);
  background: var(--ink);
  font: 700 12px / 11px var(--font-sans);
  text-align: center;
}

.cell.now { box-shadow: inset 0 0 0 2px #f0a534 }
.hinted { position: relative }
.hinted::after { content: ""; position: absolute; inset: -3px -2px; border: 3px solid var(--hinted); border-radius: 7px }

/* These beats are the player's to fill in, so they look like empty boxes. */
.clue button.cell { min-width: 0; border-right: 1px solid var(--paper); cursor: pointer }
.clue button.cell:hover { background: #2a6585 }

.legend {
  display: flex;
  flex-wrap: wrap;
  justify-content: end;
  gap: 0 0.7rem;
  margin: 0;
  color: var(--faint-ink);
  font-size: 0.75rem;
}

.legend em { margin-right: auto }
.legend span { display: grid; grid-template-columns: 1rem auto; align-items: center; gap: 2px }

/* On a phone, the strips are shorter, to share the screen with the tiles. */
@media (max-width: 34rem) {
  .yours, .others { margin-bottom: 0.2rem }
  :is(.yours, .others) .play { min-height: 1.5rem }
  .cell :global(svg) { max-height: 1.4rem }
  .legend { column-gap: 0.3rem; font-size: 0.7rem }
  .legend span { gap: 0 }
}

/* On the narrowest, a line goes by its pan's label alone, which leaves each beat 22 pixels. */
@media (max-width: 23rem) {
  .strip { grid-template-columns: 2.9rem repeat(12, minmax(0, 1fr)) }
  .play { gap: 1px; margin-right: 0; padding-left: 1px }
  :is(.yours, .others) .play { font-size: 0.7rem }
  .others .play :global(svg) { width: 0.55rem }
  .legend em { width: 100% }
  .direction { display: none }
}

/* A high-contrast theme has few colors, so each state has a shape of its own. */
@media (forced-colors: active) {
  .strip .play[aria-pressed="true"],
  .numbers .tried { forced-color-adjust: none; color: HighlightText; background: Highlight }

  /* Each !important here overrules a jot's border or hover, whose selectors are more specific. */
  .strip .cell {
    forced-color-adjust: none;
    border-color: CanvasText !important;
    color: CanvasText;
    background: Canvas !important;
  }

  .strip .cell.tried { box-shadow: inset 2px 0 Highlight, inset -2px 0 Highlight }

  /* Only another !important can overrule the cell's ground above. */
  .strip .cell.too-many { color: Canvas; background: CanvasText !important }

  .strip .cell.now {
    z-index: 1;
    border-radius: 3px;
    box-shadow: 0 0 0 3px Highlight, inset 0 0 0 1px Highlight, inset 0 0 0 3px Canvas;
  }

  .may-be-more::before { color: Canvas; background: CanvasText }
  .hinted::after { inset: -6px -4px; z-index: 1; border: 3px dashed CanvasText; pointer-events: none }
}
