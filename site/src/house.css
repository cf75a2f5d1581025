.house { container-type: inline-size }
.gable { position: relative }
svg { display: block; width: 100%; overflow: visible }
.chimney { fill: #6b3d32 }
.wall { fill: var(--timber) }
.slates { fill: none; stroke: #4b5f7c; stroke-width: 17; stroke-linejoin: round; stroke-linecap: round }
.slate-edges { fill: none; stroke: #8ba6c9; stroke-width: 3; stroke-dasharray: 22 6; stroke-linecap: round }

hgroup {
  position: absolute;
  inset: auto 0 4%;
  display: grid;
  gap: 0;
  text-align: center;
}

hgroup p { margin: 0; color: var(--lamp); font-size: max(0.65rem, 2cqw); letter-spacing: 0.06em }
h2 { margin: 0; color: var(--paper); font: 700 5.2cqw / 1.2 var(--font-heading) }

.room {
  display: grid;
  gap: 0.9rem;
  margin-inline: 3.125%;
  padding: 1.8cqw 3.5cqw 2.2cqw;
  border-bottom: 4px solid #5d3f29;
  background:
    radial-gradient(closest-side, #ffb65c38, transparent),
    linear-gradient(var(--timber), transparent 30%),
    repeating-linear-gradient(90deg, transparent 0 58px, #0003 58px 60px),
    var(--timber);
}
