.example {
  --single: var(--drop);
  --crowded: var(--lamp);
  padding: 0.5rem 0.9rem;
  border-radius: 10px;
  color: var(--drop);
  background: var(--deep-water);
}

.example div {
  display: grid;
  grid-template-columns: 8.5rem repeat(12, minmax(0, 1fr));
  align-items: center;
  padding-block: 0.2rem;
  font-size: 0.85rem;
}

#mixture { border-top: 1px solid #fff4; color: white; font-weight: 700 }
.dial-key { display: grid; grid-template-columns: 4.5rem 1fr; align-items: center; gap: 0.75rem }
.dial-key p { margin: 0 }
p { color: inherit }
