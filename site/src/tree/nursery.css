.star { fill: #ece7f7; opacity: 0.55; animation: twinkle 5s infinite alternate }

.mobile { animation: sway 6s ease-in-out infinite alternate }
.moon { fill: var(--lamplight); filter: drop-shadow(0 0 6px #ffd98a90) }
.string { fill: none; stroke: #6c6ca3; stroke-width: 1.2 }

.charm { color: #8583b8; font-size: 22px }
.charm circle { fill: #1d1d40; stroke: #6c6ca3; stroke-dasharray: 3 3; transition: fill 1.5s }
.lit { color: var(--night) }
.lit circle { fill: var(--word); stroke: none; filter: drop-shadow(0 0 8px var(--word)) }

.glow { transition: opacity 2s }
.rug { fill: #4b3568 }
.braid { fill: none; stroke: #9a6f96; stroke-width: 3; stroke-dasharray: 1 9; stroke-linecap: round }
.vacant { font: italic 19px var(--font-heading); fill: #d5c3e6 }

.guest { --backdrop: var(--word); scale: 0.64; pointer-events: none }
.walking { animation-name: walk; animation-timing-function: ease-in-out }

@media (forced-colors: active) {
  .star, .glow { display: none }
  .rug { fill: Canvas; stroke: CanvasText }
  .vacant { fill: CanvasText }
}

@keyframes twinkle { to { opacity: 0.1 } }
@keyframes sway { from { rotate: -1.5deg } to { rotate: 1.5deg } }
@keyframes walk { from { translate: var(--home); scale: 1 } }
