.tool-panel { display: grid; align-content: start; gap: 8px; padding-top: 8px }
header { display: flex; align-items: center; justify-content: space-between; min-height: 28px }
.mallet { display: grid; grid-template-columns: 1fr 1fr; gap: 4px }
.mallet button { padding-inline: 4px; touch-action: manipulation }
