hgroup { margin-block: 0.5rem; text-align: center }
hgroup p { margin: 0; color: var(--moss); font-weight: 700 }
h2 { margin: 0; font: italic 700 1.6rem / 1.25 var(--font-heading); outline: none }

.score {
  --single: var(--lamp);
  padding: 0.6rem 0.7rem;
  border-radius: 10px;
  color: var(--drop);
  background: var(--deep-water);
}

.stave {
  display: grid;
  grid-template-columns: 9.2rem repeat(12, minmax(0, 1fr));
  align-items: center;
  transition: opacity 400ms;
}

.waiting { opacity: 0.3 }
.voice { font-size: 0.75rem; white-space: nowrap }
.voice b { color: white; font-size: 0.85rem }
.beat { padding-block: 0.3rem }
.now { --single: white; background: #ffffff24 }
.bar { margin: 0; color: var(--faint-ink); font-size: 0.85rem; text-align: center }
footer { display: flex; flex-wrap: wrap; gap: 0.4rem; margin-top: 0.4rem }
footer > :first-child { min-width: 6rem }
footer .primary { margin-left: auto }

@media (forced-colors: active) {
  .waiting { font-style: italic; opacity: 0.55 }
  .now { forced-color-adjust: none; color: HighlightText; background: Highlight }
}
