.share { width: 560px; max-width: calc(100vw - 24px) }
textarea { width: 100%; height: 9rem; font: 0.8rem/1.4 var(--digits); word-break: break-all }
.bad-link { display: flex; align-items: center; justify-content: space-between; gap: 12px; margin: 0 }
