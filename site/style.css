@import "stet/look";

@palette { color: #1d6a8c; gray: warm }

/* Each view's own styles are beside it in src/. These are the ones that they share. */
:root {
  --font-heading: "Iowan Old Style", "Palatino Linotype", Palatino, Georgia, "Liberation Serif", serif;
  --radius: 10px;
  --night: #0c1626;
  --timber: #3b271b;
  --plaster: #e9dcc3;
  --paper: #f8f1e1;
  --ink: #2c2620;
  --faint-ink: #6d6252;
  --rule: #ddd0b4;
  --water: #1d6a8c;
  --drop: #bdeaff;
  --lamp: #ffd083;
  --copper: #d88b4f;
  --rust: #a8481a;
  --moss: #2f7d4f;
  --hinted: #ff7ac8;
  --deep-water: #143a50;
  background: var(--night);
}

body {
  min-height: 100dvh;
  color: var(--paper);
  background: linear-gradient(var(--night), #1d3350);
  isolation: isolate;
}

/* Two sheets of rain fall at different speeds. Each moves by just one repeat of its picture. */
body::before,
body::after {
  --repeat: 400px;
  content: "";
  position: fixed;
  inset: calc(-1 * var(--repeat)) 0 0;
  z-index: -1;
  background: url(/rain.svg) 0 0 / auto var(--repeat);
  animation: rain 1.1s linear infinite;
}

body::after {
  --repeat: 260px;
  opacity: 0.55;
  animation-duration: 1.3s;
}

@keyframes rain {
  to { translate: 0 var(--repeat) }
}

@media (prefers-reduced-motion: reduce) {
  body::before,
  body::after { animation: none }
}

/* The look's gray buttons are too cold for paper. */
.light button:not(.plain, .ghost, .primary, .danger) {
  background: #ecd9ae;

  &:hover { background: var(--lamp) }
}

dialog.confirm {
  color: var(--ink);
  background: var(--paper);

  h2 { font: 700 1.3rem var(--font-heading) }
}

dialog.sheet-of-paper {
  display: grid;
  gap: 0.75rem;
  width: min(38rem, 100vw - 1rem);
  max-width: none;
  color: var(--ink);
  background: var(--paper);

  > * { margin: 0 }
  > header { display: flex; align-items: center; justify-content: space-between }
  h2 { font: 700 1.5rem var(--font-heading) }
  h3 { font: 700 1.15rem var(--font-heading) }
}

/* A control that paints itself under a high-contrast theme would keep the usual ring too. */
@media (forced-colors: active) {
  :focus-visible { outline-color: Highlight }
}
