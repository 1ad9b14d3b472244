.bars { display: grid; grid-template-columns: fit-content(8rem) minmax(2rem, 1fr) auto auto; gap: .55rem .7rem; padding: 0; list-style: none }
.bars > li { display: grid; grid-column: 1 / -1; grid-template-columns: subgrid; align-items: center; row-gap: .2rem; margin: 0 }
.market { overflow-wrap: anywhere }
.number, .day { text-align: end; white-space: nowrap }
.day, .key { color: var(--muted-foreground) }
.lack { grid-column: 2 / -1; color: var(--destructive) }
.bar { display: block; height: .8rem; border-radius: 0 4px 4px 0; background: var(--local); print-color-adjust: exact }

/* The stripes tell the two kinds apart without color. */
.borrowed { background: repeating-linear-gradient(135deg, var(--borrowed) 0 5px, color-mix(in srgb, var(--borrowed) 45%, transparent) 5px 8px) }

.detailed { row-gap: 1rem }
.detailed .market { font-weight: 600 }
.detailed .bar { height: 1.35rem }
.sources { display: flex; flex-wrap: wrap; grid-column: 2 / -1; gap: 0 1rem }
.key { display: flex; flex-wrap: wrap; gap: .25rem 1.25rem; font-size: .9em }
.key span { display: flex; align-items: center; gap: .4rem }
.key .bar { width: 1.4rem; border-radius: 3px }
