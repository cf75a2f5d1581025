.page {
  max-width: 74rem;
  margin-inline: auto;
  padding: 0.75rem clamp(0.5rem, 2vw, 1.5rem) 1.25rem;
  color: var(--paper);
  background: none;
}

header { display: flex; align-items: center; gap: 0.25rem; min-height: 2.5rem }
h1 { margin: 0 auto 0 0; font-size: clamp(1.2rem, 4vw, 1.7rem); font-style: italic }

main {
  display: grid;
  grid-template-columns: minmax(0, 40rem);
  justify-content: center;
  gap: 0.75rem 2rem;
  margin-top: 0.5rem;
}

.lesson { margin: 0; color: #dbe7f5; font: 1.1rem / 1.35 var(--font-heading); outline: none }

/* On a phone the floor's controls go last, which brings the notebook closer to the tiles. */
.scene { display: contents }
.floor { order: 1; padding: 0.6rem; border-radius: 10px; background: #25180f }

.paper {
  display: grid;
  grid-template-columns: minmax(0, 1fr);
  gap: 0.5rem;
  padding: 0.8rem clamp(0.6rem, 3vw, 1.25rem) 1.1rem;
  border-radius: 14px;
  color: var(--ink);
  background: var(--paper);
  box-shadow: 0 18px 36px -12px #000a;
}

/* On a phone, the tiles, the strips and the choices share one screen. */
@media (max-width: 34rem) {
  main { row-gap: 0.3rem }
  .paper { gap: 0.2rem; margin-inline: -0.5rem; padding: 0.25rem 0.25rem 0.6rem }
}

@media (min-width: 58rem) {
  main { grid-template: auto 1fr / minmax(0, 40rem) 29rem; align-items: start }
  .scene { display: block; grid-area: 1 / 1 / 3 }
  .floor { margin-inline: 3.125%; border-radius: 0 0 10px 10px; box-shadow: 0 18px 30px -8px #0009 }
  .lesson { margin-top: 0.25rem }
}
