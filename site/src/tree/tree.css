.tree { min-height: 0 }
svg { font-family: var(--font-sans); text-anchor: middle; user-select: none }

.branches { fill: none; stroke: #6c6ca3; stroke-width: 1.8; stroke-linejoin: round }
.knot { fill: #9f9dd0 }

.name { font-size: 15px; fill: #ece7f7 }
.age-badge { fill: #23234a; stroke: #6c6ca3 }
.age { font-size: 12px; fill: #ece7f7 }
