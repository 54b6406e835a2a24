.relative { cursor: pointer; outline: none }
.relative[data-hue] { --backdrop: var(--word) }

.reach { fill: transparent; stroke-width: 2 }
.relative:focus-visible .reach { stroke: var(--mark, white) }

.ring { fill: none; stroke: transparent; stroke-width: 3; transition: stroke 0.15s }
.previewed .ring { stroke: var(--mark, white); stroke-dasharray: 5 5 }
@media (hover: hover) {
  .relative:hover .ring { stroke: var(--mark, #ffffff70) }
}
.relative[aria-pressed="true"] .ring { stroke: var(--picked, var(--lamplight)) }

.brought { --backdrop: var(--lamplight) }
.relative[aria-disabled="true"] { opacity: 1; cursor: default }
.relative[aria-disabled="true"][data-hue] > :global(:not(.backing)) { opacity: 0.45 }
.relative[aria-disabled="true"] .ring { stroke: transparent }

/* This hides the branches behind a portrait that has been dimmed. */
.backing { fill: var(--night) }

.name { font-size: 15px; fill: #ece7f7 }
.age-badge { fill: #23234a; stroke: #6c6ca3 }
.age { font-size: 12px; fill: #ece7f7 }

.tag { animation: appear 0.3s }
.tag rect { fill: var(--word) }
.tag text { font: italic 700 17px var(--font-heading); fill: var(--night) }

.rocking { transform-origin: 0 26px; animation: rock 1.1s ease-in-out infinite alternate }

/* A high-contrast theme takes the night sky away, and leaves an SVG's own colors as they are. */
@media (forced-colors: active) {
  .relative { --mark: CanvasText; --picked: Highlight }
  .ring { stroke-width: 1 }
  .previewed .ring, .relative[aria-pressed="true"] .ring { stroke-width: 4 }
  .backing { fill: Canvas }
  .name { fill: CanvasText; stroke: Canvas; stroke-width: 4; stroke-linejoin: round; paint-order: stroke }
  .age-badge, .tag rect { fill: Canvas; stroke: CanvasText }
  .age, .tag text { fill: CanvasText }

  /* Only the portrait is dimmed. */
  .relative[aria-disabled="true"][data-hue] > :is(.reach, .age-badge, .age, .label) { opacity: 1 }
}

@keyframes rock { from { rotate: -6deg } to { rotate: 6deg } }
