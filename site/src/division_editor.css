.amount {
  display: grid;
  grid-template: "name slider percent field" auto "name slider percent rest" auto / minmax(0, 2fr) minmax(0, 3fr) 2.5rem 8rem;
  column-gap: 1rem;
  align-items: start;
  padding-block: 0.75rem 0.25rem;
  border-top: 1px solid var(--border);
}
.name { grid-area: name; display: grid; padding-block: 0.35rem; overflow-wrap: anywhere }
.percent { grid-area: percent; line-height: 2rem; text-align: end }
.amount > .input { grid-area: field }
.amount > .input input { min-width: 0; text-align: end; font-weight: 600; font-variant-numeric: tabular-nums }
.amount > .input input:disabled { color: var(--foreground); opacity: 1 }
.amount > .input:has(:disabled) { border-color: transparent; background: var(--secondary) }
.amount > .input:has([aria-invalid=true]) { border-color: var(--destructive) }
.amount > [type=range] { grid-area: slider; width: 100%; height: 2rem; margin: 0; accent-color: var(--series) }
.amount > button { grid-area: rest; justify-self: end; margin-top: 0.2rem }
.amount > button:disabled { visibility: hidden }
.amount > [role=alert] { grid-column: 1 / -1; text-align: end }

/* A field that gets the focus scrolls clear of the total. */
.amount input { scroll-margin-bottom: 11rem }

/* The total stays in view while a long list of categories scrolls. */
.balance {
  position: sticky;
  bottom: 0.75rem;
  display: grid;
  grid-template-columns: 1fr auto;
  gap: 0.75rem;
  align-items: center;
  padding: 0.85rem;
  border: 1px solid var(--border);
  border-radius: var(--radius);
  background: var(--popover);
  box-shadow: 0 2px 18px rgb(0 0 0 / 0.14);
  --bar-height: 1.25rem;
}
.balance > :global(.pot-bar) { grid-column: 1 / -1 }
output { font-size: 1.15rem; font-weight: 600; font-variant-numeric: tabular-nums }

/* On a phone, the nav is along the bottom of the window. The total sits right on it, from one edge of
   the form to the other, so that no row shows beneath it. */
@media (width < 48rem) {
  .balance {
    bottom: calc(3.5rem - 1px + env(safe-area-inset-bottom));
    margin: 0 -1rem -1rem;
    border-width: 1px 0 0;
    border-radius: 0;
    box-shadow: 0 -6px 12px -6px rgb(0 0 0 / 0.14);
    --bar-height: 0.75rem;
  }
  form { overflow: clip }
  .amount { grid-template: "name percent field" auto "slider slider rest" auto / minmax(0, 1fr) auto 7.5rem }
}
