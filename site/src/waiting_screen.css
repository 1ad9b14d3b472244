.submission { display: flex; flex-wrap: wrap; align-items: start; gap: 1rem }
.submission > .stack { --gap: .6rem; flex: 1 1 22rem; overflow-wrap: anywhere }
/* The look keeps a paragraph short, which would make the flag narrower than the remarks. */
.submission .alert { max-width: none }
.comparison { display: flex; flex-wrap: wrap; align-items: center; gap: .35rem; color: var(--muted-foreground) }
.comparison .badge { margin: 0 }
.remark { display: grid; gap: .15rem; overflow-wrap: anywhere }
