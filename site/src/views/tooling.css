.centerline { stroke: #ffffff55; stroke-width: 0.25; stroke-dasharray: 5 1.5 1 1.5 }
.tool-shadow { fill: #0006 }
.plunger { stroke: #dfe6e9; stroke-width: 1.5 }
.ruby { fill: #ef4060 }
.knurl { fill: none; stroke: #0006; stroke-width: 1.2; stroke-dasharray: 0.4 0.6 }
.face { fill: #faf6e8; stroke: #222; stroke-width: 0.5 }
.mark { stroke: #222; stroke-width: 0.2 }
.numeral { fill: #222; font-size: 3.5px; font-weight: 600; text-anchor: middle }
.numeral.unit { font-size: 2.4px; font-weight: 400 }
.needle { fill: #d22b20 }
.marker { fill: #15a35c; stroke: #fff; stroke-width: 0.3 }
.hub { fill: #242d30 }
.cutter { stroke: #101517; stroke-width: 0.3 }
.lamp { fill: #0003; stroke: #fffc; stroke-width: 0.7 }
.lamp.lit { fill: #ff3b2f66; stroke: #ff5b4d; stroke-width: 1.4; filter: drop-shadow(0 0 3px #ff3b2f) }

.raised { opacity: 0.7 }
.raised .lamp { stroke-dasharray: 1.6 1.4 }

@media (prefers-reduced-motion: no-preference) {
  .needle { transition: transform 160ms cubic-bezier(0.3, 1.4, 0.6, 1) }
}
