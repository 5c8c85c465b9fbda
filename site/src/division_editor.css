.amount {
  display: grid;
  grid-template-columns: minmax(0, 1fr) auto 8rem;
  gap: 0.35rem 1rem;
  align-items: center;
  padding-block: 0.85rem;
  border-top: 1px solid var(--border);
}
.name { display: grid; overflow-wrap: anywhere }
.amount .input input { min-width: 0; text-align: end; font-weight: 600; font-variant-numeric: tabular-nums }
.amount > [type=range] { grid-column: span 2; width: 100%; accent-color: var(--series) }
.amount > button { justify-self: end }
.amount > button:disabled { visibility: hidden }
.amount > [role=alert] { grid-column: 1 / -1; text-align: end }

/* The total stays in view while a long list of categories scrolls. */
.balance {
  position: sticky;
  bottom: 0;
  display: grid;
  grid-template-columns: 1fr auto;
  gap: 0.75rem;
  align-items: center;
  padding-block: 1rem;
  margin-bottom: -1rem;
  border-top: 1px solid var(--border);
  background: var(--card);
}
.balance > :global(.pot-bar) { grid-column: 1 / -1 }
output { font-size: 1.15rem; font-weight: 600; font-variant-numeric: tabular-nums }

/* On a phone, the nav is along the bottom of the window. */
@media (width < 48rem) {
  .balance { bottom: 3.5rem; padding-block: 0.75rem; --bar-height: 0.9rem }
}
