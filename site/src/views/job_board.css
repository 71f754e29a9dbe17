.job-board { width: 860px; max-width: calc(100vw - 24px) }
.jobs { display: grid; grid-template-columns: repeat(auto-fit, minmax(210px, 1fr)); gap: 18px }
article { display: flex; flex-direction: column; gap: 6px }
h2, article > * { margin: 0 }
.print { padding: 8px 0; border-radius: 8px; background: var(--blueprint) }
.record { margin-top: auto; font-weight: 600 }
.upkeep { display: grid; grid-auto-columns: 1fr; grid-auto-flow: column }
