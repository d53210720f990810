@import "stet/look";

/* The build works out the page's colors from this one, the blue of a cold water pipe. */
@palette { color: #1f5f8b; gray: warm }

/* A pipe, and a day that doesn't suit someone, have the same colors on every screen. */
:root {
  --pipe: color-mix(in oklab, var(--primary) 35%, var(--card));
  --blocked: light-dark(#f8d9c8, #63301a);
  --blocked-text: light-dark(#8a3209, #ffd3bb);
}

.account a { display: flex; align-items: center; gap: .5rem; color: inherit; text-decoration: none }
.person { display: inline-flex; align-items: center; gap: .625rem }
.alert { max-width: none }
.alert > button { align-self: center }
.weekdays { column-gap: 1.25rem }
.badges { display: inline-flex; flex-wrap: wrap; gap: .375rem }
.form-card { max-width: 36rem }
.field { display: grid; gap: .375rem }
.field > small { color: var(--muted-foreground) }
.start { margin-inline-end: auto }
.pair { display: grid; grid-template-columns: 1fr 1fr; gap: 1rem; align-items: start }

.facts { display: grid; grid-template-columns: 6rem 1fr; align-items: baseline; gap: .375rem 1.25rem; margin: 0 }
.facts dt { color: var(--muted-foreground); font-weight: 400 }
.facts dd { margin: 0; overflow-wrap: anywhere; white-space: pre-line }

.date-tile { display: grid; flex: none; width: 3.75rem; overflow: hidden; border: 1px solid var(--border); border-radius: var(--radius); background: var(--card); text-align: center }
.date-tile small { background: var(--primary); color: var(--primary-foreground); font-weight: 600; text-transform: uppercase }
.date-tile strong { font-size: 1.6rem; line-height: 1.6 }

/* Signing in */
.sign-in { width: 100%; max-width: 24rem; margin: 8vh auto 0 }
.logo svg { width: 2.5rem; height: 2.5rem; color: var(--primary-text) }
.signed-out { visibility: hidden }
.sign-in-again { width: 26rem; border: 0; background: none; box-shadow: none }
.sign-in-again[open] { display: grid; gap: 1rem }
.sign-in-again > .row { order: -1 }
.sign-in-again::backdrop { background: var(--background) }
fieldset[name=code] { display: contents }

@media print { .shell > header { display: none } }
