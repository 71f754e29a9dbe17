.tool-panel { display: grid; grid-area: tool; align-content: start; gap: 8px; padding-top: 8px }
header { display: flex; align-items: center; justify-content: space-between; min-height: 28px }
.mallet { display: grid; grid-template-columns: 1fr 1fr; gap: 4px }
.mallet button { padding-inline: 4px; touch-action: manipulation }

/* On a phone the close-up sits beside the buttons, which keeps the wheels near the table. */
@media (max-width: 760px) {
  .tool-panel { grid-template-columns: 1fr 1fr; gap: 2px 8px; padding: 8px }
  .tool-panel > :global(figure) { grid-area: 1 / 1 / 3 / 2 }
  header { justify-content: center }
  header:has(button) h2 { display: none }
  .tool-panel > button { min-height: 56px }
  .mallet button { padding-inline: 0; font-size: 0.76rem; line-height: 1.1; white-space: normal }
  .mallet :global(svg) { display: none }
}
