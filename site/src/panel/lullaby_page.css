.lullaby { padding: 0.9rem 0.75rem; overflow-y: auto; outline: none }

ol { margin: 0; padding: 0; list-style: none }

.verse {
  display: grid;
  grid-template-columns: auto minmax(0, 1fr);
  gap: 0.15rem 0.8rem;
  margin: 0;
  padding: 0.55rem 0.5rem;
  border-radius: var(--radius);
  transition: background 0.3s;
}

.verse[aria-current="true"] { background: color-mix(in srgb, var(--word) 28%, white) }

.gift {
  grid-row: span 2;
  width: 2.5rem;
  height: 2.5rem;
  margin-top: 0.2rem;
  padding: 0.55rem;
  border: 1px dashed #b9aa88;
  border-radius: 50%;
  color: #8d8063;
}

.sung .gift { border: 1px solid transparent; background: var(--word); color: var(--night) }

.lines { margin: 0; font: 1.1rem/1.4 var(--font-heading) }
.errand { font-size: 0.82rem; color: #5a546b }

.start-over { display: flex; margin: 0.5rem auto 0; color: #5a546b }
