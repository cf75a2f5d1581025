.chooser {
  display: grid;
  grid-template-columns: auto repeat(6, minmax(0, 1fr));
  align-items: center;
  gap: 4px;
}

.prompt {
  grid-column: 1 / -1;
  display: flex;
  align-items: center;
  justify-content: space-between;
  gap: 0.75rem;
  min-height: 2.2rem;
}

.prompt p { margin: 0; font-size: 0.875rem; font-weight: 600; line-height: 1.2 }
.prompt label { flex: none }
.spacing { grid-column: 1; padding-right: 0.3rem; color: var(--faint-ink); font-size: 0.8rem }
.spacing b { color: var(--ink); font-size: 1.1rem }
.silences { grid-column: span 3; justify-self: end }

.choice {
  position: relative;
  border: 1px solid var(--rule);
  border-radius: 10px;
  color: var(--water);
  background: #fffdf7;
  cursor: pointer;
}

.choice:hover { border-color: currentColor }
.choice.dry { grid-column: -2; color: var(--faint-ink) }
.choice[aria-pressed="true"] { border-color: var(--water); color: white; background: var(--water) }
.ruling-out .choice { border: 1px dashed var(--rust) }
.choice.ruled-out { color: #b5aa94; background: none }

.ruled-out::after {
  content: "";
  position: absolute;
  inset: calc(50% - 1px) 4%;
  background: var(--rust);
  rotate: -45deg;
}

/* On a phone, the choices are shorter, and the switch moves in beside them. */
@media (max-width: 34rem) {
  .chooser { gap: 3px 4px }
  .choice { display: block; height: 2.375rem }
  .choice :global(svg) { height: 100% }
  .choice :global(.caption) { font-size: 36px }
  .prompt { display: contents }
  .prompt p { position: absolute; width: 1px; height: 1px; overflow: hidden; clip-path: inset(50%) }
  .prompt label { grid-area: 1 / 4 / 2 / 7; justify-self: center }
}

@media (forced-colors: active) {
  .choice[aria-pressed="true"] { color: HighlightText; background: Highlight }
  .choice.ruled-out { color: GrayText }
  .ruled-out :global(svg) { opacity: 0.55 }
  .ruled-out::after { inset-block: calc(50% - 1.5px); background: CanvasText }
}
