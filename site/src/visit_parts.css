.riser { margin: 0; padding: 0; list-style: none }
.riser li { position: relative; display: flex; flex-wrap: wrap; align-items: center; gap: .5rem 1rem; padding: .75rem 0; padding-inline-start: 2.5rem; --joint: var(--card) }
.riser li + li { border-top: 1px solid var(--border) }

/* The pipe, and its joint at each door. */
.riser li::before { content: ""; position: absolute; inset-block: -1px 0; inset-inline-start: .5rem; width: .5rem; background: var(--pipe) }
.riser li::after { content: ""; position: absolute; top: 1.35rem; inset-inline-start: .125rem; box-sizing: border-box; width: 1.25rem; height: 1.25rem; border: 3px solid var(--primary); border-radius: 50%; background: var(--joint) }
.riser li.entered::after { border-color: var(--success); background: var(--success) }
.riser li.shut::after { border-color: var(--destructive) }

.door { display: grid; min-width: 3.5rem }
.door small { color: var(--muted-foreground) }
.residents { flex: 1 1 9rem; min-width: 0; overflow-wrap: anywhere }
.residents small { margin-inline-start: .25rem; white-space: nowrap }
.residents small :global(svg) { display: inline; margin-inline-end: .25rem; vertical-align: -.2em }
.residents q { display: block; color: var(--muted-foreground); font-style: italic }
