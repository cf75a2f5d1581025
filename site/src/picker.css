.street,
.weathers { display: grid; grid-template-columns: repeat(4, minmax(0, 1fr)); gap: 0.4rem }

.unfinished { display: grid; grid-template-columns: repeat(auto-fill, minmax(10rem, 1fr)); gap: 0.4rem }

.street button,
.unfinished button,
.weathers button {
  display: flex;
  flex-direction: column;
  align-items: center;
  justify-content: start;
  gap: 0;
  height: auto;
  padding: 0.5rem 0.2rem;
  border-radius: 10px;
  font-size: 0.85rem;
  font-weight: 600;
  line-height: 1.3;
  text-align: center;
  cursor: pointer;
}

small { color: var(--faint-ink); font-size: 0.75rem; font-weight: 400 }
.stop:hover { background: var(--plaster) }
.stop[aria-current="true"] { box-shadow: inset 0 0 0 2px var(--water) }
.stop svg { width: 3.8rem; height: auto; margin-bottom: 0.2rem }
path { fill: #4b5f7c }
circle { fill: var(--night) }
text { fill: var(--paper); font-size: 14px; text-anchor: middle }
.lit path { fill: #6b3d32 }
.lit circle { fill: var(--lamp) }
.lit text { fill: var(--ink) }

@media (max-width: 34rem) {
  .street { grid-template-columns: repeat(3, minmax(0, 1fr)) }
  .weathers { grid-template-columns: repeat(2, minmax(0, 1fr)) }
}

@media (forced-colors: active) {
  small { color: inherit }
}
