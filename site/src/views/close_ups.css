figure { margin: 0; overflow: hidden; border-radius: 8px; background: var(--well) }
svg { display: block; width: 100% }

figcaption {
  display: flex;
  justify-content: space-between;
  margin: 0;
  padding: 5px 10px;
  border-top: 1px solid var(--panel);
  color: var(--muted-foreground);
  font-size: 0.87rem;
}

b { color: var(--amber); font-variant-numeric: tabular-nums }
text { fill: var(--muted-foreground); font-size: 4.2px; text-anchor: middle }
.grid { stroke: #ffffff1c; stroke-width: 0.3 }
.level { stroke: var(--good); stroke-width: 0.4; stroke-dasharray: 2 1.5 }
.trace { fill: #ff756630; stroke: var(--bad); stroke-width: 0.6; stroke-linejoin: round }
.trace.square { fill: none; stroke: var(--good); stroke-width: 1 }
.trace.stale { opacity: 0.35 }
.tip { fill: #ef4060; stroke: #fff; stroke-width: 0.4 }
.ball { fill: #c4ced3dd }
.ball.lit { fill: #ff6a58cc }
.dimension { stroke: #101517; stroke-width: 0.5 }
.radius { fill: #101517; font-size: 5.5px; font-weight: 600 }

@media (max-width: 760px) {
  figure { display: grid; align-content: space-between }
  figcaption { padding: 4px 6px; font-size: 0.68rem; white-space: nowrap }
}
