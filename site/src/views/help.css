.help { width: 720px; max-width: calc(100vw - 24px) }
.columns { --column-width: 13rem }
p { margin: 0 }
b { color: var(--amber) }
