.steps { display: grid; gap: 1rem; margin: 0; padding-inline-start: 1.25rem }
.steps small { display: block; color: var(--muted-foreground) }

.troubles { display: grid; gap: .5rem }
.trouble { display: flex; flex-wrap: wrap; align-items: center; gap: .25rem .75rem; padding: .75rem 1rem; border-radius: var(--radius); background: color-mix(in oklab, var(--tone) 9%, transparent); color: inherit; text-decoration: none; --tone: var(--warning) }
.trouble.late { --tone: var(--destructive) }
.trouble:hover { box-shadow: inset 0 0 0 1px var(--tone) }
.trouble > :global(svg) { color: var(--tone) }
