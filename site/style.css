@import "stet/look";

@palette { color: #1c6b54; gray: warm }

:root {
  --radius: 0.625rem;
  --font-heading: "Iowan Old Style", "Palatino Linotype", Charter, Georgia, serif;
}

h1, h2, h3 { overflow-wrap: anywhere }
.brand { font-family: var(--font-heading); white-space: nowrap }
.account-link { display: flex; align-items: center; gap: 0.5rem; color: inherit; text-decoration: none }

main.medium { max-width: 50rem }
main.medium > form { max-width: none }

/* A main column with a narrow one beside it, which goes below on a small screen. */
.with-aside { display: grid; grid-template-columns: minmax(0, 1fr); gap: 1.5rem; align-items: start }
@media (width >= 60rem) {
  .with-aside { grid-template-columns: minmax(0, 1fr) 19rem }
}

/* On a phone, a budget's three figures share one line. */
@media (width < 48rem) {
  .stats { display: flex; flex-wrap: wrap; gap: 0.5rem 1rem }
  .stats > div { flex: auto }
  .stats dt + dd { font-size: 1.25rem }
}

.labeled-bars { display: grid; grid-template-columns: auto 1fr; gap: 0.5rem 1rem; align-items: center }
.note { white-space: pre-line; overflow-wrap: anywhere }

/* A category has the same color on every screen. */
.series-1 { --series: var(--chart-1) }
.series-2 { --series: var(--chart-2) }
.series-3 { --series: var(--chart-3) }
.series-4 { --series: var(--chart-4) }
.series-5 { --series: var(--chart-5) }
.series-6 { --series: var(--chart-6) }
.series-7 { --series: var(--chart-7) }
.series-8 { --series: var(--chart-8) }

.sign-in { width: 100%; max-width: 24rem; margin-inline: auto }
.signed-out { visibility: hidden }
.sign-in-again { width: 26rem; border: 0; background: none; box-shadow: none }
.sign-in-again[open] { display: grid; gap: 1rem }
.sign-in-again > .row { order: -1 }
.sign-in-again::backdrop { background: var(--background) }
fieldset[name=code] { display: contents }
