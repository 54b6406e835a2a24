/* It grows downward if it needs more room. The padding at the top keeps clear of the legend. */
.caption {
  position: relative;
  display: grid;
  align-content: center;
  gap: 0.25rem 0.5rem;
  min-height: var(--caption-height);
  margin: 0 var(--caption-margin) var(--caption-margin);
  padding: 0.55rem 1.25rem 0.3rem;
  border: 1px solid #ffffff1c;
  border-radius: 16px;
  background: #12132b99;
  outline: none;
}

p { margin: 0 }

.headline { font: clamp(1.15rem, 3cqw, 1.5rem) / 2rem var(--font-heading); color: #fff6e3 }
.detail { color: #c9c5e6 }
.objection { color: #ffb4a8 }

.lyrics {
  font: italic clamp(1.15rem, 3.4cqw, 1.6rem) / 1.45 var(--font-heading);
  text-align: center;
  color: #fff6e3;
  animation: appear 0.8s;
}

.buttons { grid-area: buttons; display: flex; align-items: center; gap: 0.5rem }

/* A look may name all 45 relatives. */
.callers { font-size: 0.85rem; line-height: 1.3 }

/* Its button goes as a look starts, which leaves the focus on the caption. */
.looking:focus-visible { border-color: white }
@media (forced-colors: active) {
  .looking:focus-visible { outline: 2px solid }
}

.traits { display: flex; gap: 0 1.6rem; margin: 0; line-height: 1.25 }
dt { font-size: 0.68rem; letter-spacing: 0.06em; text-transform: uppercase; color: #a5a1cf }
dd { margin: 0; font-size: 0.9rem; white-space: nowrap; color: var(--lamplight) }

.legend {
  position: absolute;
  bottom: calc(100% - 0.55rem);
  left: 50%;
  translate: -50%;
  padding: 0 0.7rem;
  border: 1px dashed #ffffff70;
  border-radius: 1rem;
  background: var(--night);
  font-size: 0.78rem;
  white-space: nowrap;
  color: #c9c5e6;
  pointer-events: none;
}

.definition { display: none; margin-bottom: 0.25rem; font: 0.95rem/1.3 var(--font-heading); color: #fff6e3 }

/* The lullaby has the definition too, but here that's far below. */
@media (max-width: 62rem) {
  .definition { display: block }
  .gathering { padding-block: 0.6rem }
}

/*
  The layouts, of which caption.stet gives the caption one:
    bare       words alone, before anyone is picked and while a verse is sung
    asking     a prompt, or an answer and its traits
    offering   an answer that also offers "Who else…"
    looking    the names of those who call someone by a word
    gathering  the call for a verse's guests, with the definition and a stranger's traits
*/

.bare { grid-template: "says" auto / minmax(0, 1fr) }
.bare .buttons { display: none }

/* There's no room for a third button beside the other two, so it has a row of its own. */
.offering .buttons { display: grid; grid-template-columns: auto auto; gap: 0.25rem 0.5rem }
.who-else { grid-column: 1 / -1 }

/* In all but a phone's window, the buttons are beside the headline. */
@media (width > 40rem) {
  .asking, .looking, .gathering {
    grid-template:
      "headline buttons" auto
      "detail   detail"  auto / minmax(0, 1fr) auto;
  }

  .offering {
    /* "Who else calls him that?" at its widest, which is on a touch screen, and a gap. */
    --who-else-room: 13rem;
    grid-template:
      "headline buttons" auto
      "detail   buttons" auto / minmax(0, 1fr) auto;
  }

  /* "Who else…" is narrower than the two buttons above it, so the detail runs on up to it. */
  .offering .buttons { grid-template-rows: subgrid }
  .offering .detail { margin-right: var(--who-else-room) }
  .who-else { place-self: start end }

  /* The headline and the detail are one status for a screen reader, so they share an element. */
  .caption:not(.bare) .says { grid-area: 1 / 1 / 3 / 3; display: grid; grid-template: subgrid / subgrid }
  .caption:not(.bare) .headline { align-self: center; line-height: 1.25 }
  .caption:not(.bare) .detail { grid-column: 1 / -1; line-height: 1.3 }

  /* Each of these adds a row below, if it's there. */
  .definition, .traits { grid-column: 1 / -1 }
}

/* On a phone, the buttons are at the foot. */
@media (max-width: 40rem) {
  .bare { text-align: center }

  .asking, .offering, .looking {
    grid-template:
      "says"    auto
      "traits"  1fr
      "buttons" auto / minmax(0, 1fr);
  }

  .gathering {
    grid-template:
      "says"       auto
      "definition" auto
      "traits"     1fr
      "buttons"    auto / minmax(0, 1fr);
  }

  .caption { padding: 0.6rem 0.75rem }
  .detail { font-size: 0.85rem; line-height: 1.3 }
  .traits { display: grid; grid-template-columns: repeat(3, 1fr); align-content: start; gap: 0.1rem 0.5rem; line-height: 1.15 }
  .buttons { place-self: end stretch }
  .buttons button { flex: auto; padding-inline: 0.25rem }
  dt { font-size: 0.6rem }
  dd { font-size: 0.82rem }
}
