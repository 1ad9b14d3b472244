/* The labels are drawn in the margins. */
.trend { width: calc(100% - 6.5rem); height: 16rem; margin: .75rem 1.5rem 2rem 5rem; overflow: visible; font-size: .75rem }
.rule { stroke: var(--border) }
text { fill: var(--muted-foreground) }
.price-label { text-anchor: end; dominant-baseline: middle }
.day-label { text-anchor: middle }
.series { fill: var(--series); stroke: var(--series); stroke-width: 2; transition: opacity .15s }
.hollow { fill: var(--card) }
.faded { opacity: .15 }
.legend { --gap: .25rem }
.legend button::before { content: ""; width: .65rem; height: .65rem; border-radius: 50%; background: var(--series) }
.color-0 { --series: var(--chart-1) }
.color-1 { --series: var(--chart-2) }
.color-2 { --series: var(--chart-3) }
.color-3 { --series: var(--chart-4) }
.color-4 { --series: var(--chart-5) }
.color-5 { --series: var(--chart-6) }
.color-6 { --series: var(--chart-7) }
.color-7 { --series: var(--chart-8) }
