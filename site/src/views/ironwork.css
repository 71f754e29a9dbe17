.grain { stroke: #fff1; stroke-width: 0.25 }
.cutter-mark { fill: none; stroke: #6b4c1024; stroke-width: 0.25 }
.slot { fill: #141a1c; stroke: #0005; stroke-width: 0.8 }
.shadow { fill: #0006 }
.casting { fill: #2f6470; stroke: #55909b; stroke-width: 0.6; stroke-linejoin: round }
.screw { stroke: #9aa6ab; stroke-width: 12 }
.thread { stroke: #3b4549; stroke-width: 12; stroke-dasharray: 1 1.6 }
.jaw { stroke: #465257; stroke-width: 0.3 }
.washer { fill: #242d30; stroke: #77858b; stroke-width: 0.4 }
.hole { fill: #15110a; stroke: #fff1c4; stroke-width: 0.45 }
.datum { fill: #fff; stroke: #101517; stroke-width: 0.35 }
.datum-quarters { fill: #101517 }

.engraving { fill: #2b363b; font-size: 3.6px; font-weight: 600; letter-spacing: 0.5px; text-anchor: middle }
.engraving.painted { fill: #cfe8ec; font-size: 3px }
