.editor { display: flex; flex: none; flex-direction: column; gap: 0.4rem; outline: none }

.meanings { display: flex; flex-wrap: wrap; align-items: center; min-height: 2rem }
.meanings > :first-child { margin: 0 auto 0 0 }
.meanings .ghost { padding-inline: 0.4rem }
h2 { font: 600 1.2rem var(--font-heading); white-space: nowrap }

.pieces { display: grid; grid-template-columns: 4.3rem minmax(0, 1fr); align-items: baseline }
.trait { font-size: 0.75rem; color: var(--muted-foreground) }
.choices { display: flex; flex-wrap: wrap; gap: 0.2rem }

/* The generations are a scale, which reads best on one line. */
[data-trait="generation"] .choices { flex-wrap: nowrap; gap: 2px }
[data-trait="generation"] .piece { flex: 1 1 auto; min-width: 0; padding-inline: 0; text-align: center; white-space: normal }

.piece { flex: 1 1 auto; min-width: 0; padding-inline: 0; text-align: center; white-space: normal }

.piece {
  padding: 0.2rem 0.36rem;
  border: 1px solid #cdbf9f;
  border-radius: 7px;
  background: white;
  font-size: 0.8rem;
  white-space: nowrap;
  cursor: pointer;
}

.piece:hover { border-color: var(--primary) }
.piece[aria-pressed="true"] { border-color: var(--primary); background: var(--primary); color: white }

@media (pointer: coarse) {
  .piece { padding: 0.45rem 0.6rem }
}
