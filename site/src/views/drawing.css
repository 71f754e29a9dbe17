.drawing {
  --border: #ffffff26;
  --muted-foreground: #a9c6ea;
  display: flex;
  grid-area: drawing;
  flex: 1;
  flex-direction: column;
  gap: 4px;
  border-color: #2c5688;
  background: var(--blueprint);
}

p { margin: auto 0 0; color: var(--muted-foreground); font-size: 0.8rem; line-height: 1.3 }
.nearest { color: var(--amber); font-weight: 700 }
.done { color: var(--muted-foreground); text-decoration: line-through }

.blueprint { width: 100%; max-height: 210px }
.outline { fill: #ffffff0d; stroke: #e3efff; stroke-width: 0.45 }
.center-mark { stroke: #e3efff; stroke-width: 0.2 }
.datum-edges { fill: none; stroke: var(--amber); stroke-width: 0.9 }
text { fill: #e3efff; font-size: 5.2px; text-anchor: middle }
.size { fill: #a9c6ea }

@media (761px <= width <= 1120px) {
  .drawing { display: grid; grid-template-columns: 1fr 1fr; align-content: start; align-items: center }
  h2, p { grid-column: span 2 }
}
