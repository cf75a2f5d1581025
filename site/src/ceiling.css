.ceiling {
  --height: clamp(22rem, 100dvh - 20.5rem, 34rem);
  display: grid;
  grid-template-columns: repeat(var(--across), minmax(0, 1fr));
  gap: clamp(4px, 1vw, 8px);
  width: min(100%, var(--height) * var(--across) / var(--down));
  margin-inline: auto;
}

.tile {
  position: relative;
  aspect-ratio: 1;
  border-radius: 5px;
  color: var(--ink);
  background: #cdbd9f;
  box-shadow: inset 0 0 0 3px #fff3, inset 0 0 18px #6b4a2440, 0 2px 4px #0007;
}

.name {
  position: absolute;
  inset: 3px auto auto 5px;
  color: #54493a;
  font-size: clamp(0.55rem, 1.6vw, 0.7rem);
  font-weight: 600;
}
