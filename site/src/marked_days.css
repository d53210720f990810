.calendar { display: grid; grid-template-columns: repeat(auto-fit, minmax(min(18rem, 100%), 1fr)); gap: 2rem; align-items: start }

.month { display: grid; grid-template-columns: repeat(7, 1fr); gap: .25rem; text-align: center }
.month h3 { grid-column: 1 / -1; margin-bottom: .5rem; text-align: start }
.month small { color: var(--muted-foreground) }

.day { position: relative; display: grid; place-items: center; height: 2.75rem; border-radius: var(--radius); background: var(--muted); font-variant-numeric: tabular-nums }
.day:hover:enabled { box-shadow: inset 0 0 0 2px var(--ring) }
.day:disabled { background: none; color: var(--muted-foreground) }
.day[aria-current] { box-shadow: inset 0 0 0 2px var(--foreground); font-weight: 700 }
.day[aria-pressed=true] { background: var(--blocked); color: var(--blocked-text); font-weight: 600; text-decoration: line-through }
.day.visit::after { content: ""; position: absolute; bottom: .25rem; width: 1.25rem; height: .25rem; border-radius: 1rem; background: var(--primary) }

.stretches:empty { display: none }
