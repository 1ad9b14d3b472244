.crops { display: grid; grid-template-columns: repeat(auto-fill, minmax(min(24rem, 100%), 1fr)); gap: 1rem }
.crop { position: relative; align-content: start }
.crop:hover { border-color: var(--primary) }
.crop a { display: flex; align-items: center; justify-content: space-between; color: inherit; font-size: 1.25rem; text-decoration: none }

/* The link covers the whole card. */
.crop a::after { content: ""; position: absolute; inset: 0 }

.stats { grid-template-columns: repeat(3, 1fr); margin-block-end: .75rem }
@media (width < 36rem) {
  .stats { column-gap: .75rem }
  .stats dt + dd { font-size: 1.15rem }
}
