.borrowers > div { display: grid; grid-template-columns: minmax(7rem, 12rem) minmax(11rem, 1fr); align-items: center; gap: 1rem; padding-block: .75rem }
.borrowers > div + div { border-top: 1px solid var(--border) }
dt { color: var(--foreground); font-size: 1rem; font-weight: 600 }
dt small { display: block; color: var(--muted-foreground); font-weight: 400 }
