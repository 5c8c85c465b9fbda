.amount {
  display: grid;
  grid-template: "name slider percent field" auto "name slider percent rest" auto / minmax(0, 2fr) minmax(0, 3fr) 2.5rem 8rem;
  column-gap: 1rem;
  align-items: start;
  padding-block: 0.75rem 0.25rem;
  border-top: 1px solid var(--border);
}
.name { grid-area: name; display: grid; padding-block: 0.35rem; overflow-wrap: anywhere }
.percent { grid-area: percent; line-height: 2rem; text-align: end }
.amount > .input { grid-area: field }
.amount > .input input { min-width: 0; text-align: end; font-weight: 600; font-variant-numeric: tabular-nums }
.amount > .input input:disabled { color: var(--foreground); opacity: 1 }
.amount > .input:has(:disabled) { border-color: transparent; background: var(--secondary) }
.amount > .input:has([aria-invalid=true]) { border-color: var(--destructive) }
.amount > [type=range] { grid-area: slider; width: 100%; height: 2rem; margin: 0; accent-color: var(--series) }
.amount > button { grid-area: rest; justify-self: end; margin-top: 0.2rem }
.amount > button:disabled { visibility: hidden }
.amount > [role=alert] { grid-column: 1 / -1; text-align: end }

/* A field that gets the focus scrolls clear of the total. */
.amount input { scroll-margin-bottom: 11rem }

@media (width < 48rem) {
  .amount { grid-template: "name percent field" auto "slider slider rest" auto / minmax(0, 1fr) auto 7.5rem }
}
