.handwheel { width: 100%; cursor: grab; touch-action: none; user-select: none }
.held { cursor: grabbing }
.housing { fill: var(--well) }
.index { fill: var(--amber) }
.mark { stroke: #1a2023; stroke-width: 1 }
.numeral { fill: #1a2023; font-size: 11px; font-weight: 600; text-anchor: middle }
.spoke { stroke: #3f7c89; stroke-width: 12 }
.rim { fill: none; stroke-width: 10 }
.handle { fill: #d5432f; stroke: #6d1a10; stroke-width: 1.5 }
.held .handle, .handwheel:hover .handle { fill: #f4624c }
.hub-letter { fill: #1a2023; font-size: 16px; font-weight: 700; text-anchor: middle }
