/* It grows downward if it needs more room. The padding at the top keeps clear of the legend. */
.caption {
  position: relative;
  display: grid;
  grid-template-columns: minmax(0, 1fr);
  align-content: center;
  gap: 0.35rem;
  min-height: var(--caption-height);
  margin: 0 var(--caption-margin) var(--caption-margin);
  padding: 0.55rem 1.25rem 0.3rem;
  border: 1px solid #ffffff1c;
  border-radius: 16px;
  background: #12132b99;
  outline: none;
}

p { margin: 0 }
.says { grid-area: 1 / 1 }

.headline { font: clamp(1.15rem, 3cqw, 1.5rem) / 2rem var(--font-heading); color: #fff6e3 }
.detail { color: #c9c5e6 }
.objection { color: #ffb4a8 }

.lyrics {
  font: italic clamp(1.15rem, 3.4cqw, 1.6rem) / 1.45 var(--font-heading);
  text-align: center;
  color: #fff6e3;
  animation: appear 0.8s;
}

.buttons { display: flex; align-items: center; gap: 0.5rem }
.buttons:not(:has(button)) { display: none }

/* There's no room for a third button beside the headline, so it has a row of its own. */
.buttons:has(.who-else) { display: grid; grid-template-columns: auto auto; gap: 0.25rem 0.5rem }
.who-else { grid-column: 1 / -1 }

/* A look may name all 45 relatives. */
.callers { font-size: 0.85rem; line-height: 1.3 }
.caption:has(.callers):focus-visible { border-color: white }
@media (forced-colors: active) {
  .caption:has(.callers):focus-visible { outline: 2px solid }
}

.traits { display: flex; gap: 0 1.6rem; margin: 0; line-height: 1.25 }
dt { font-size: 0.68rem; letter-spacing: 0.06em; text-transform: uppercase; color: #a5a1cf }
dd { margin: 0; font-size: 0.9rem; white-space: nowrap; color: var(--lamplight) }

.legend {
  position: absolute;
  bottom: calc(100% - 0.55rem);
  left: 50%;
  translate: -50%;
  padding: 0 0.7rem;
  border: 1px dashed #ffffff70;
  border-radius: 1rem;
  background: var(--night);
  font-size: 0.78rem;
  white-space: nowrap;
  color: #c9c5e6;
  pointer-events: none;
}

.definition { display: none; margin-bottom: 0.25rem; font: 0.95rem/1.3 var(--font-heading); color: #fff6e3 }

/* The lullaby has the definition too, but here that's far below. */
@media (max-width: 62rem) {
  .definition { display: block }
  .caption:has(.definition) { padding-block: 0.6rem }
}

/* The headline and the buttons each have a cell in the first row, and the rest goes below both. */
@media (width > 40rem) {
  .caption:has(.buttons button) { grid-template-columns: minmax(0, 1fr) auto; gap: 0.25rem 0.5rem }
  .caption:has(.buttons button) .says { grid-area: 1 / 1 / 3 / 3; display: grid; grid-template: subgrid / subgrid }
  .caption:has(.buttons button) .headline { align-self: center; line-height: 1.25 }
  .caption:has(.buttons button) .detail { line-height: 1.3 }
  .detail, .definition, .traits { grid-column: 1 / -1 }
  .buttons { grid-area: 1 / 2 }
  .buttons:has(.who-else) { grid-row: 1 / 3; grid-template-rows: subgrid }
  .who-else { place-self: start end }
  .caption:has(.who-else) .detail { margin-right: 13rem }
}

@media (max-width: 40rem) {
  .caption { grid-template-rows: auto 1fr auto; gap: 0.25rem; padding: 0.6rem 0.75rem }
  .detail { font-size: 0.85rem; line-height: 1.3 }
  .caption:not(:has(.buttons button)) { grid-template-rows: none; text-align: center }
  .traits { display: grid; grid-template-columns: repeat(3, 1fr); align-content: start; gap: 0.1rem 0.5rem; line-height: 1.15 }
  .caption:has(.definition) { grid-template-rows: auto auto 1fr auto }
  .buttons { grid-area: -2 / 1; place-self: end stretch }
  .buttons button { flex: auto; padding-inline: 0.25rem }
  dt { font-size: 0.6rem }
  dd { font-size: 0.82rem }
}
