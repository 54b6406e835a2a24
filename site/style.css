@import "stet/look";

@palette { color: #5b4fb0 }

:root {
  --font-heading: "Iowan Old Style", "Palatino Linotype", Palatino, Georgia, "Liberation Serif", serif;
  --radius: 10px;
  --night: #15162e;
  --lamplight: #ffd98a;
  --paper: #fbf5e8;
  --rule: #e4d9c2;
  --right: #2c7a4b;
  --wrong: #a8352b;
}

@media (min-width: 105rem) and (min-height: 55rem) {
  :root { font-size: 112.5% }
}

body { background: var(--night) }

/* Plain buttons take their color from the night sky or the paper that they're on. */
.stage button:not(.primary, .plain) { background: #ffffff1a }
.stage button:not(.primary, .plain, :disabled):hover { background: #ffffff30 }
.panel button:not(.primary, .plain, .link, .ghost, [role="tab"], .segmented *) { background: #8a6a2a20 }
.panel button:not(.primary, .plain, .link, .ghost, [role="tab"], .segmented *):is(:hover, [aria-pressed="true"]) { background: #8a6a2a45 }

/* A tip may cover the next row of pieces, so clicks go through it. */
.tip { pointer-events: none }
.tip > * { border: 1px solid #6c6ca3; background: #23234a; color: #ece7f7 }

/* Each word of a language has a color, which is always shown along with its spelling. */
[data-hue="0"] { --word: #f7a8b8 }
[data-hue="1"] { --word: #9cc6f7 }
[data-hue="2"] { --word: #f6cd6b }
[data-hue="3"] { --word: #b3df8c }
[data-hue="4"] { --word: #d0b2f7 }
[data-hue="5"] { --word: #faa877 }
[data-hue="6"] { --word: #7fddd0 }

.word {
  display: inline-block;
  padding: 0 0.4em;
  border-radius: 1em;
  background: var(--word);
  color: var(--night);
  font-family: var(--font-heading);
  font-style: italic;
  font-weight: 700;
  line-height: 1.25;
}

button.word { cursor: pointer }
button.word:hover { filter: brightness(1.08); text-decoration: underline }

@keyframes appear { from { opacity: 0 } }

@media (prefers-reduced-motion: reduce) {
  *, ::before, ::after { animation: none !important; transition: none !important }
}

/* A high-contrast theme leaves the colors of a chosen button alone, so all of it takes the theme's here. */
@media (forced-colors: active) {
  button:is([aria-pressed="true"], [aria-selected="true"], [aria-current="true"]) {
    background: Highlight !important;
    color: HighlightText !important;
    outline-color: HighlightText !important;
    outline-offset: -4px !important;
  }

  button:is([aria-pressed="true"], [aria-selected="true"], [aria-current="true"]) :is(span, small) {
    background: none !important;
    color: inherit !important;
  }

  button:disabled { opacity: 1; color: GrayText }
}
