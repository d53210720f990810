.picker { display: grid; grid-template-columns: auto repeat(21, minmax(2.4rem, 1fr)); overflow-x: auto; padding-block: 2px }
.doors, .column { display: flex; flex-direction: column; gap: 3px; padding: 3px 2px }
.head { display: grid; align-content: start; height: 3.75rem; line-height: 1.25; text-align: center }
.head small { color: var(--muted-foreground) }
.head em { color: var(--destructive); font-size: .75rem; font-style: normal; font-weight: 700 }
.cell { display: flex; align-items: center; justify-content: center; height: 2.1rem; border-radius: 4px }

.doors { position: sticky; inset-inline-start: 0; z-index: 1; padding-inline-end: .75rem; background: var(--background) }
.doors .cell { justify-content: start; gap: .5rem; max-width: 11rem; white-space: nowrap }
.doors small { overflow: hidden; color: var(--muted-foreground); text-overflow: ellipsis }

.column { align-items: stretch; border-radius: var(--radius) }
.column:disabled { opacity: 1; color: var(--muted-foreground) }
.column:hover:enabled { background: color-mix(in oklab, var(--primary) 14%, transparent) }
.column.current { box-shadow: inset 0 0 0 2px var(--primary); color: var(--primary-text) }
.column.due { border-inline-end: 2px dashed var(--destructive); border-start-end-radius: 0; border-end-end-radius: 0 }

.cell { background: var(--fill) }
.open { --fill: color-mix(in oklab, var(--success) 22%, var(--background)) }
.unsuitable { --fill: var(--muted) }
.too_soon, .too_far { --fill: repeating-linear-gradient(135deg, var(--border) 0 2px, transparent 2px 6px) }
.day_off { --fill: radial-gradient(circle, var(--input) 1.5px, transparent 2px) }
.closed { --fill: repeating-linear-gradient(0deg, var(--muted-foreground) 0 1px, transparent 1px 6px) }
.full { --fill: color-mix(in oklab, var(--primary) 45%, var(--background)) }
.marked { --fill: var(--blocked); color: var(--blocked-text) }

.legend { display: flex; flex-wrap: wrap; gap: .375rem 1.25rem; color: var(--muted-foreground); font-size: .85rem }
.legend span { display: flex; align-items: center; gap: .375rem }
.legend i { width: 1rem; height: 1rem; border-radius: 4px; background: var(--fill) }
