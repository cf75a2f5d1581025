.ceiling {
  --height: clamp(22rem, 100dvh - 20.5rem, 34rem);
  display: grid;
  grid-template-columns: repeat(var(--across), minmax(0, 1fr));
  gap: clamp(4px, 1vw, 8px);
  width: min(100%, var(--height) * var(--across) / var(--down));
  margin-inline: auto;
}

/* On a phone, it gets the height that the notebook leaves. */
@media (max-width: 34rem) {
  .ceiling { --height: clamp(16rem, 100svh - 24.5rem, 34rem) }
}

.tile {
  container-type: inline-size;
  position: relative;
  display: grid;
  grid-template-columns: 100%;
  place-items: center;
  cursor: pointer;
  aspect-ratio: 1;
  border-radius: 5px;
  color: var(--ink);
  background: #cdbd9f;
  box-shadow: inset 0 0 0 3px #fff3, inset 0 0 18px #6b4a2440, 0 2px 4px #0007;
}

.name {
  position: absolute;
  inset: 2px auto auto 4px;
  color: #54493a;
  font-size: clamp(0.5rem, 12cqw, 0.8rem);
  font-weight: 600;
}

.tile:hover { background-color: var(--plaster) }
.tile.sounding { background-color: #f8dca4 }
.tile[aria-current="true"] { background-color: #fff8e8; box-shadow: 0 0 0 3px #5fc4f0, 0 0 16px #5fc4f099 }
.hinted { z-index: 1 }
.hinted::after { content: ""; position: absolute; inset: -4px; border: 4px dashed var(--hinted); border-radius: 8px }

/* A leak leaves a damp patch with a tide mark. */
.tile.wet {
  padding: 4%;
  background-origin: content-box;
  background-repeat: no-repeat;
  color: #124d68;
  background-image: radial-gradient(closest-side, #d3eaf0, #b5d3d9dd 82%, #8a704966 88%, transparent 91%);
}

.unknown { color: #8a785a; font: italic 34cqw var(--font-heading) }
.word { color: #54493a; font: italic 24cqw var(--font-heading) }
.dial { width: 100%; color: #124d68 }

.left {
  position: absolute;
  inset: 0;
  display: grid;
  place-content: center;
  color: var(--ink);
  font: italic 18cqw / 0.95 var(--font-heading);
  text-align: center;
}

.left b { font-size: 27cqw; font-style: normal; font-variant-numeric: lining-nums }

/* On a small tile, the name and the dial make way for each other. */
@container (max-width: 4rem) {
  .name { inset: 1px auto auto 2px; line-height: 1 }
  .dial { position: relative; translate: 1px 1px }
}

/* Once the attic is solved, each leak has a brass pan of its own, and the dry tiles fade back. */
.solved .tile { background-color: #24170e; box-shadow: none; transition: background-color 900ms }
.solved .tile.sounding { background-color: #5d3f29 }
.solved .name,
.solved .word { color: #a38e6f }

.solved .tile.wet {
  --halo: #ffe3a3;
  color: #5a320c;
  background-image: radial-gradient(closest-side, #fff0c4, #f0bb5e 62%, #c4842f 84%, #ffe1a0 88%, #8a5518 93%, transparent 95%);
}

.struck { position: absolute; inset: 4%; z-index: 1; border: 3px solid white; border-radius: 50%; pointer-events: none }

@media (prefers-reduced-motion: no-preference) {
  .struck { background: #fffa; box-shadow: 0 0 28px 8px var(--lamp); animation: ring 210ms ease-in forwards }
}

@keyframes ring {
  to { scale: 1.2; opacity: 0 }
}

/* A high-contrast theme fills in the selected tile, and frames those that are sounding. */
@media (forced-colors: active) {
  /* Each !important here overrules a solved tile's colors, whose selectors are more specific. */
  .ceiling .tile { --halo: Canvas !important; transition: none }

  .tile[aria-current="true"] {
    --halo: Highlight !important;
    color: HighlightText !important;
    background: Highlight !important;
    box-shadow: none;

    span { color: inherit; border-color: currentColor }
  }

  .sounding::before { content: ""; position: absolute; inset: -4px; border: 4px solid CanvasText; border-radius: 8px }
  .hinted::after { inset: 1px; border: 2px dashed; border-radius: 4px }
}
