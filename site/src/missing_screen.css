.need { display: flex; flex-wrap: wrap; align-items: start; justify-content: space-between; gap: .75rem }
.need > .gap { flex: 1 1 22rem }
.held-up { display: grid; justify-items: start; gap: .25rem; color: var(--muted-foreground) }
@media (width >= 48rem) { .held-up { justify-items: end } }
