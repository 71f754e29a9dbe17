.haft { fill: #b98551 }
.hide { fill: #e8632c; stroke: #6d2a0e; stroke-width: 0.5 }
.swarf { fill: none; stroke: #fff6d6; stroke-width: 0.7; stroke-linecap: round }
.swing, .swarf { opacity: 0; pointer-events: none }

@media (prefers-reduced-motion: no-preference) {
  .swing { animation: rebound 600ms ease-out }
  .swarf { animation: fly 700ms ease-out }
}

@keyframes rebound {
  0%, 65% { opacity: 1 }
  100% { translate: 0 -10px }
}

@keyframes fly {
  0%, 50% { opacity: 1 }
  100% { translate: 13px 4px }
}
