.drawing-form { width: 860px; max-width: calc(100vw - 24px) }
form { display: grid; grid-template-columns: 1fr 1fr; align-items: start; gap: 12px 20px; max-width: none }
.problems, footer { grid-column: 1 / -1 }

.fields { display: grid; grid-template-columns: repeat(3, minmax(0, 1fr)); gap: 10px }
.whole-row { grid-column: span 3 }
.datum-field { grid-column: span 2 }
label { white-space: nowrap }
input, select { min-width: 0; width: 100% }
textarea { min-height: 6.5rem; max-height: 19rem; font-family: var(--digits) }

.preview { display: grid; align-items: center; min-height: 150px; padding: 8px 0; border-radius: 8px; background: var(--blueprint) }
.preview p { margin: 0; padding: 0 20px; color: #a9c6ea; text-align: center }

.problems p { margin: 0; color: var(--bad) }

@media (max-width: 760px) {
  form { grid-template-columns: minmax(0, 1fr) }
}
