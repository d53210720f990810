.sheet { max-width: 52rem }
footer p { align-self: center }

/* Each choice is a large target, for a thumb in a stairwell. */
.outcomes { display: grid; grid-template-columns: repeat(3, 1fr); flex: 0 1 21rem; gap: .375rem; --tone: var(--destructive) }
.outcomes label { position: relative; display: flex; align-items: center; justify-content: center; min-height: 2.75rem; padding-inline: .25rem; border: 1px solid var(--input); border-radius: var(--radius); white-space: nowrap; cursor: pointer }
.outcomes input { position: absolute; inset: 0; width: 100%; height: 100%; margin: 0; opacity: 0; cursor: inherit }
.outcome-entered { --tone: var(--success) }
.outcomes label:has(:checked) { border-color: var(--tone); box-shadow: inset 0 0 0 1px var(--tone); background: color-mix(in oklab, var(--tone) 16%, transparent); font-weight: 600 }
.outcomes label:has(:focus-visible) { outline: 2px solid var(--ring); outline-offset: 2px }
