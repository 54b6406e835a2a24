/* The height is fixed, so that the tree doesn't move under the pointer when the words change. */
.caption {
  position: relative;
  display: grid;
  grid-template-columns: minmax(0, 1fr);
  align-content: center;
  gap: 0.35rem;
  height: var(--caption-height);
  margin: 0 var(--caption-margin) var(--caption-margin);
  padding: 0 1.25rem;
  border: 1px solid #ffffff1c;
  border-radius: 16px;
  background: #12132b99;
  outline: none;
}

p { margin: 0 }
.says, .buttons { grid-area: 1 / 1 }

.headline { font: clamp(1.15rem, 3cqw, 1.5rem) / 2rem var(--font-heading); color: #fff6e3 }
.detail { color: #c9c5e6 }
.objection { color: #ffb4a8 }

.lyrics {
  font: italic clamp(1.15rem, 3.4cqw, 1.6rem) / 1.45 var(--font-heading);
  text-align: center;
  color: #fff6e3;
  animation: appear 0.8s;
}

.buttons { display: flex; place-self: start end; align-items: center; gap: 0.5rem }

/* There's no room for a third button beside the headline, so it has a row of its own. */
.buttons:has(.who-else) { display: grid; grid-template-columns: auto auto; gap: 0.25rem 0.5rem }
.who-else { grid-column: 1 / -1 }

/* A look may name all 45 relatives. On a phone, the caption grows downward for them or the button. */
.callers { font-size: 0.85rem; line-height: 1.3 }
.caption:has(.callers, .who-else) { height: auto; min-height: var(--caption-height) }
.caption:has(.callers):focus-visible { border-color: white }
@media (forced-colors: active) {
  .caption:has(.callers):focus-visible { outline: 2px solid }
}

.traits { display: flex; gap: 0 1.6rem; margin: 0; line-height: 1.25 }
dt { font-size: 0.68rem; letter-spacing: 0.06em; text-transform: uppercase; color: #a5a1cf }
dd { margin: 0; font-size: 0.9rem; white-space: nowrap; color: var(--lamplight) }

.legend {
  position: absolute;
  bottom: calc(100% - 0.55rem);
  left: 50%;
  translate: -50%;
  padding: 0 0.7rem;
  border: 1px dashed #ffffff70;
  border-radius: 1rem;
  background: var(--night);
  font-size: 0.78rem;
  white-space: nowrap;
  color: #c9c5e6;
  pointer-events: none;
}

.definition { display: none; margin-bottom: 0.25rem; font: 0.95rem/1.3 var(--font-heading); color: #fff6e3 }

/* The lullaby has the definition too, but here that's far below. The caption grows downward. */
@media (max-width: 62rem) {
  .definition { display: block }
  .caption:has(.definition) { height: auto; min-height: var(--caption-height); padding-block: 0.6rem }
}

/* The words keep clear of the buttons beside them, which are larger for a finger. */
@media (width > 40rem) {
  .who-else { justify-self: end }
  .callers { margin-top: 0.25rem }
  .caption:has(.who-else) .detail { margin: 0.25rem 13rem 0 0; line-height: 1.3 }
}

@media (max-width: 40rem) {
  .caption { grid-template-rows: auto 1fr auto; gap: 0.25rem; padding: 0.6rem 0.75rem }
  .detail { font-size: 0.85rem; line-height: 1.3 }
  .caption:not(:has(.buttons button)) { grid-template-rows: none; text-align: center }
  .caption:not(:has(.buttons button)) .buttons { display: none }
  .traits { display: grid; grid-template-columns: repeat(3, 1fr); align-content: start; gap: 0.1rem 0.5rem; line-height: 1.15 }
  .caption:has(.definition) { grid-template-rows: auto auto 1fr auto }
  .buttons { grid-area: -2 / 1; place-self: end stretch }
  .buttons button { flex: 1 }
  .buttons:has(.who-else) button { padding-inline: 0.25rem }
  dt { font-size: 0.6rem }
  dd { font-size: 0.82rem }
}
