fieldset { min-width: 0 }
.floors { display: grid; overflow-x: auto }
.floor { display: flex; align-items: center; gap: .5rem; padding-block: .375rem; border-bottom: 1px solid var(--border) }
.floor small { flex: 0 0 4rem; color: var(--muted-foreground) }
.floor label { flex: none; min-width: 4.75rem; padding: .375rem .625rem; border-radius: var(--radius) }
.floor label:has(:checked) { background: color-mix(in oklab, var(--primary) 14%, transparent); font-weight: 600 }
