.frame, .scene {
  position: absolute;
  inset: 0;
  width: 100%;
  height: 100%;
  background: var(--well);
  cursor: crosshair;
  user-select: none;
}

.hint { position: absolute; top: 8px; left: 8px; max-width: 30%; margin: 0; padding: 2px 8px; border-radius: 6px; background: #000a; color: #d5dfe1; font-size: 0.75rem; line-height: 1.3; pointer-events: none }

.ring { fill: #ffc35622; stroke: var(--amber); stroke-width: 1; cursor: pointer; filter: drop-shadow(0 0 1px #000) }

@media (prefers-reduced-motion: no-preference) {
  .ring { animation: beckon 900ms ease-in-out infinite alternate }
  .table { transition: transform 70ms linear }
}

@keyframes beckon {
  to { fill: #ffc35677 }
}
