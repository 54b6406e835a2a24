/* The list takes whatever room the rest of the page leaves, and scrolls within that. */
.evidence {
  flex: 1 0 5.5rem;
  min-height: 0;
  overflow-y: auto;
  border: 1px solid var(--rule);
  border-radius: var(--radius);
  background: #fffdf7;
  font-size: 0.875rem;
}

.nothing { margin: 0; padding: 0.75rem; color: var(--muted-foreground) }

ul { margin: 0; padding: 0; list-style: none }
li { margin: 0; border-bottom: 1px solid #f1e9d8; animation: appear 0.4s }

.use { display: flex; align-items: baseline; gap: 0.5rem; width: 100%; padding: 0.25rem 0.6rem; border-radius: 0; text-align: start; outline-offset: -2px }
.use:hover, .use[aria-current="true"] { background: #f8ecd0 }

.names { flex: 0 0 6rem; font-weight: 600; white-space: nowrap }
.route { flex: 1; color: var(--muted-foreground) }

.mark { flex: none; font-size: 0.8rem }
.right { align-self: center; color: var(--right); stroke-width: 3 }
.wrong { color: var(--wrong) }

@media (max-width: 62rem) {
  .evidence { flex: none; height: 8.5rem }
}

/* Pieces are taller for a finger, so the list gives way to keep the draft on a phone's screen. */
@media (max-width: 40rem) and (pointer: coarse) {
  .evidence { height: 5.5rem }
}

/* In a short window, the list gives way so that every row of pieces shows. */
@media (width > 62rem) and (max-height: 45rem) {
  .evidence { flex-basis: 3.6rem }
  .nothing { padding-block: 0.4rem }
}

@media (forced-colors: active) {
  .right { color: inherit }
}
