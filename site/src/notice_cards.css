.notices { display: grid; grid-template-columns: repeat(auto-fit, minmax(min(32rem, 100%), 1fr)); gap: 1rem }
.notice { display: grid; grid-template-columns: auto 1fr; gap: 1.5rem; align-items: start; border-inline-start: 4px solid var(--primary) }
.notice h2 { font-size: 1.25rem }
.kind { color: var(--primary-text); font-size: .8rem; font-weight: 600; letter-spacing: .05em; text-transform: uppercase }

@media (max-width: 40rem) {
  .notice { grid-template-columns: 1fr }
  .notice > :global(.date-tile) { display: none }
}
