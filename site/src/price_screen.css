.sum { display: flex; flex-wrap: wrap; align-items: center; justify-content: space-evenly; gap: 1rem; padding: 1.5rem 1rem; border-radius: calc(var(--radius) * 1.5); background: var(--secondary); text-align: center }
.sum strong { display: block; font: 600 clamp(1.25rem, 3vw, 2rem) / 1.3 var(--font-heading) }
.sum small { color: var(--muted-foreground) }
.sum > span { color: var(--muted-foreground); font-size: 1.5rem }
.answer { padding: 1rem 2rem; border-radius: var(--radius); background: var(--card); box-shadow: 0 0 0 1px var(--border) }
.answer strong { color: var(--primary-text); font-size: 2rem }

/* Each step has its number in a circle, and a line joins it to the next. */
.chain { display: grid; grid-template-columns: minmax(0, 1fr); gap: 1rem; padding: 0; list-style: none; counter-reset: step }
.chain > li { position: relative; margin: 0; padding-inline-start: 2.75rem; counter-increment: step }
.chain > li::before { content: counter(step); position: absolute; inset: 1rem auto auto 0; display: grid; place-items: center; width: 2rem; height: 2rem; border-radius: 50%; background: var(--primary); color: var(--primary-foreground); font-weight: 600 }
.chain > li:not(:last-child)::after { content: ""; position: absolute; inset: 3rem auto -2rem calc(1rem - 1px); border-inline-start: 2px dotted var(--input) }
.chain h3 { font: 600 1.25rem var(--font-heading) }
.chain .row { margin-block-end: .5rem }
