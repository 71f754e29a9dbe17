.axis {
  display: grid;
  grid-template-columns: minmax(0, 190px) minmax(215px, 1fr);
  align-content: center;
  gap: 7px 12px;
  padding: 10px 12px;
}

.wheel { display: grid; grid-row: span 4; align-self: center }

.readout {
  display: flex;
  align-items: center;
  justify-content: space-between;
  margin: 0;
  padding: 0 10px;
  border-radius: 8px;
  background: var(--well);
}

.readout .eyebrow { line-height: 1.2; white-space: nowrap }
.readout small { display: block; font-size: inherit; font-weight: 400; letter-spacing: 0; text-transform: none }
.reading { color: var(--amber); font: 600 1.8rem/1.55 var(--digits); text-shadow: 0 0 12px #ffb02e55 }
.unset .reading { color: #93a3a6; text-shadow: none }

.steps { display: grid; grid-template-columns: 3fr 4fr 5fr 5fr 4fr 3fr; gap: 3px }
.presets { display: grid; grid-template-columns: auto 1fr 1fr 1fr; align-items: center; gap: 3px }
.presets .eyebrow { margin-right: 6px }

button {
  min-width: 0;
  min-height: 32px;
  padding: 0;
  font-size: 0.82rem;
  touch-action: manipulation;
  user-select: none;
}

.presets button { border-color: #ffc35655; color: var(--amber) }

.cutaway { display: grid; gap: 2px; margin: 0 }
.cutaway svg { width: 100%; border-radius: 4px; background: var(--well) }
.nut { fill: #a67d3a }
.gap { fill: var(--well) }
.thread { fill: #b9c4c9 }
.adrift .gap { fill: var(--bad) }
figcaption { display: flex; justify-content: space-between; margin: 0; color: var(--muted-foreground); font-size: 0.75rem }
.adrift figcaption { color: var(--bad) }
.play { font-variant-numeric: tabular-nums; white-space: nowrap }

@media (max-width: 760px) {
  .axis { grid-template-columns: minmax(0, 1fr); align-content: start; padding: 8px }
  .readout { order: -1 }
  .reading { font-size: 1.3rem; line-height: 2 }
  .wheel { grid-row: auto; justify-self: center; width: min(100%, 140px) }
  .steps { grid-template-columns: repeat(3, 1fr) }
  .steps > :nth-child(4) { order: 2 }
  .steps > :nth-child(5) { order: 1 }
  .presets { grid-template-columns: repeat(3, 1fr) }
  .presets .eyebrow { grid-column: span 3 }
  button { min-height: 38px }
  figcaption { font-size: 0.62rem }
}
