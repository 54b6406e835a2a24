.backdrop { fill: var(--backdrop, #9aa0cf) }

.ink, .eyes { fill: none; stroke: #33222a; stroke-width: 1; stroke-linecap: round }
.eyes { stroke-width: 2.3 }

.rocker { fill: none; stroke: #b9834a; stroke-width: 3.5; stroke-linecap: round }
.hood { fill: #f6ead2 }
.quilt { fill: #ee9fae }
.basket { fill: #d9a55e }
.weave { stroke: #a9763c; stroke-width: 2; stroke-dasharray: 5 4; stroke-linecap: round }
