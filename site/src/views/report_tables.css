.cause::before { content: ""; display: inline-block; width: 0.7em; height: 0.7em; margin-right: 0.45em; border-radius: 2px; background: var(--cause) }
.good { color: #0f7040 }
button { min-height: 24px; padding-block: 0; background: #0001 }
button[aria-pressed="true"] { background: var(--blueprint); color: #fff }
.shares :global(tr:has(.total) td) { border-top: 2px solid var(--foreground); font-weight: 700 }

@media (max-width: 760px) {
  .findings :global(:is(th, td)), .shares :global(:is(th, td)) { min-width: 0; padding-inline: 4px; font-size: 0.8rem }
}
