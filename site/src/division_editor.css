/* The total stays in view while a long list of categories scrolls. */
.balance {
  position: sticky;
  bottom: 0.75rem;
  display: grid;
  grid-template-columns: 1fr auto;
  gap: 0.75rem;
  align-items: center;
  padding: 0.85rem;
  border: 1px solid var(--border);
  border-radius: var(--radius);
  background: var(--popover);
  box-shadow: 0 2px 18px rgb(0 0 0 / 0.14);
  --bar-height: 1.25rem;
}
.balance > :global(.pot-bar) { grid-column: 1 / -1 }
output { font-size: 1.15rem; font-weight: 600; font-variant-numeric: tabular-nums }

/* On a phone, the nav is along the bottom of the window. The total sits right on it, from one edge of
   the form to the other, so that no row shows beneath it. */
@media (width < 48rem) {
  .balance {
    bottom: calc(3.5rem - 1px + env(safe-area-inset-bottom));
    margin: 0 -1rem -1rem;
    border-width: 1px 0 0;
    border-radius: 0;
    box-shadow: 0 -6px 12px -6px rgb(0 0 0 / 0.14);
    --bar-height: 0.75rem;
  }
  form { overflow: clip }
}
