.visits { display: grid; grid-template-columns: repeat(auto-fill, minmax(min(21rem, 100%), 1fr)); gap: 1rem }
.visit { display: flex; align-items: start; gap: 1rem; padding: 1rem; color: inherit; text-decoration: none }
.visit:hover, .visit.now { border-color: var(--primary) }
.visit.now { box-shadow: 0 0 0 1px var(--primary) }
.visit > div { display: grid; justify-items: start; gap: .2rem }
.visit small { color: var(--muted-foreground) }
