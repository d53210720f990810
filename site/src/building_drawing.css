.building { display: flex; overflow-x: auto; border: 1px solid var(--border); border-radius: var(--radius); background: var(--card) }
.stories small, .story { display: flex; align-items: center; height: 2.25rem; border-bottom: 1px solid var(--border) }
.stories { position: sticky; inset-inline-start: 0; z-index: 1; flex: none; background: var(--card) }
.stories small { padding-inline: .75rem; color: var(--muted-foreground) }

/* A pipe has the color of its status in the table. */
.pipe { flex: 1 0 auto; min-width: 6rem; color: inherit; text-decoration: none; --tone: var(--warning) }
.pipe.posted { --tone: var(--primary-text) }
.pipe.complete { --tone: var(--success) }
.pipe.late { --tone: var(--destructive) }
.pipe:hover { background: color-mix(in oklab, var(--tone) 8%, transparent) }

.story { justify-content: center; gap: .125rem }
.story.passed { background: linear-gradient(var(--tone) 0 0) center / .375rem 100% no-repeat }
.story b { padding: .0625rem .5rem; border: 2px solid var(--tone); border-radius: 1rem; background: var(--card); font-size: .8rem; line-height: 1.3 }
.name { display: block; max-width: 10rem; margin-inline: auto; padding: .5rem; overflow: hidden; color: var(--tone); font-weight: 600; text-align: center; text-overflow: ellipsis; white-space: nowrap }
