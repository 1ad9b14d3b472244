@import "stet/look";

/* The greens, golds and reds of a market stall. Green is for what's local, and gold for what's borrowed. */
@palette { color: #1f6b45; gray: warm }

:root {
  --font-heading: "Iowan Old Style", Charter, "Bitstream Charter", Georgia, serif;
  --local: light-dark(#2c7d54, #58b787);
  --borrowed: light-dark(#c4850c, #e0aa3e);
  --kente: repeating-linear-gradient(90deg, #e3a81f 0 28px, #1d1a14 28px 32px, #b8382b 32px 52px, #1d1a14 52px 56px, #2c7d54 56px 84px, #1d1a14 84px 88px);
}

body::before { content: ""; position: fixed; inset: 0 0 auto; z-index: 20; height: 4px; background: var(--kente) }

/* The frame */
@media (width >= 48rem) { .shell nav .badge { background: var(--warning-soft); color: var(--warning); font-weight: 600 } }
.me { color: inherit; text-decoration: none; flex-wrap: nowrap }
.me small { display: block; color: var(--muted-foreground); text-transform: capitalize }

/* Signing in */
.doorway { display: grid; grid-template-rows: auto 1fr; min-height: 100dvh }
.doorway > aside { display: grid; align-content: center; gap: 1.25rem; padding: clamp(1.5rem, 6vw, 5rem); background: #16402c; color: #f3ecd9 }
.doorway .brand { display: flex; align-items: center; gap: .5rem; color: #ecc15a; font-weight: 600 }
.doorway .brand svg { color: inherit }
.doorway .pitch { font: 600 clamp(1.5rem, 3.4vw, 2.9rem) / 1.15 var(--font-heading) }
.doorway > main { place-self: center; width: min(100%, 27rem); padding: 1.5rem }
@media (width >= 48rem) { .doorway { grid-template: 1fr / 1fr 1fr } }
.sign-in { width: 100%; max-width: 24rem; margin-inline: auto }
.signed-out { visibility: hidden }
.sign-in-again { width: 26rem; border: 0; background: none; box-shadow: none }
.sign-in-again[open] { display: grid; gap: 1rem }
.sign-in-again > .row { order: -1 }
.sign-in-again::backdrop { background: var(--background) }
fieldset[name=code] { display: contents }

/* What several screens show */
.list small { white-space: normal }
.note { font-style: italic; overflow-wrap: anywhere }
.rename { display: block; color: var(--warning); overflow-wrap: anywhere }
.gap { --gap: .6rem }
.gap p:not(.status) { color: var(--muted-foreground) }
.gap .row:empty { display: none }
.badge + .badge { margin-inline-start: .35rem }

/* Forms */
.columns { column-gap: 1.75rem }
.fields { display: grid; grid-template-columns: repeat(auto-fit, minmax(8.5rem, 1fr)); gap: 1rem; align-items: start }
.fields :is(input, select) { width: 100% }
/* Those that offer an unsent record back. */
form.card button + button { margin-inline-start: .5rem }
.inline-form { display: flex; flex-flow: row wrap; align-items: start; gap: .5rem; width: 100% }
.inline-form > div { flex: 1 1 7rem }
.inline-form > :is(.form-error, small) { flex-basis: 100% }
