.instructor { display: flex; align-items: center; gap: 12px; min-height: 68px; padding-block: 6px }
.badge-icon { flex: none; width: 30px; height: 30px; color: var(--amber) }
p { display: grid; flex: 1; margin: 0; line-height: 1.35 }
strong { font-size: 1.1rem }
span { color: #b4c2c4; font-size: 0.93rem }
.buttons { display: flex; flex: none; gap: 4px }

/* The strip has room for its longest advice, so the wheels don't shift under a finger. */
@media (max-width: 1120px) {
  .instructor { grid-area: advice; min-height: 84px }
}

@media (max-width: 760px) {
  .instructor { min-height: 108px; padding-inline: 10px }
  strong { font-size: 0.93rem }
  span { font-size: 0.8rem }
  .buttons { flex-direction: column }
  button { max-width: 6.5rem; padding-inline: 10px; white-space: normal }
}
