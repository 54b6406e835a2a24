.tree { min-height: 0 }
.tree :global(.zoomable-buttons) { inset: 0 1rem auto auto }
svg { font-family: var(--font-sans); text-anchor: middle; user-select: none }

.band { fill: white; opacity: 0.02; transition: opacity 0.3s }
.band.own { opacity: 0.085 }

.branches { fill: none; stroke: #6c6ca3; stroke-width: 1.8; stroke-linejoin: round }
.knot { fill: #9f9dd0 }

.thread {
  fill: none;
  stroke: var(--lamplight);
  stroke-width: 4;
  stroke-linejoin: round;
  stroke-dasharray: 1;
  animation: unwind 0.5s ease-out;
}

.bubble { pointer-events: none; animation: pop 0.25s ease-out }
.bubble path { fill: var(--word, #ece7f7); stroke: var(--night); stroke-width: 2 }
.bubble text { font: italic 700 23px var(--font-heading); fill: var(--night) }

@media (forced-colors: active) {
  .band { fill: CanvasText }
  .branches { stroke: CanvasText }
  .knot { fill: CanvasText }
  .thread { stroke: Highlight; stroke-width: 6 }
  .bubble path { fill: Canvas; stroke: CanvasText }
  .bubble text { fill: CanvasText }
}

@keyframes unwind { from { stroke-dashoffset: 1 } }
@keyframes pop { from { scale: 0.3; opacity: 0 } }
