svg { display: block; width: 100%; border: 1px solid var(--border); border-radius: 8px; background: #fffdf7 }
p { display: flex; align-items: center; min-height: 28px; margin: 0; color: var(--muted-foreground); font-size: 0.87rem }

.block { stroke: #8a6a25; stroke-width: 0.25 }
.landed { fill: #2b2110; stroke: #e03420; stroke-width: 0.7; cursor: pointer }
.landed.good { stroke: #16a85f }
.place { fill: none; stroke: #2c68b8; stroke-width: 0.25; pointer-events: none }
.place circle { stroke-dasharray: 0.9 0.67 }
.place text { fill: var(--blueprint); stroke: #fff8e2; stroke-width: 0.8; stroke-linejoin: round; paint-order: stroke; font-size: 3.6px }
.place text:not([x]) { text-anchor: middle }
.place.chosen { stroke-width: 0.5; font-weight: 700 }

.tolerance { fill: #16a85f24; stroke: #12834b; stroke-width: 1.2 }
.crosshair { stroke: #0004; stroke-width: 0.7; stroke-dasharray: 10 3 2 3 }
.measured { fill: #1c1a14 }
.shaft { stroke: var(--cause); stroke-width: 3.5; stroke-linecap: round }
.head { fill: var(--cause) }
