.category-fields { flex: 1; display: grid; grid-template-columns: 2fr 3fr 7rem auto; gap: 0.5rem; align-items: start }
.category-fields input { width: 100% }
.limits-switch { align-self: center; justify-self: end; color: var(--muted-foreground); white-space: nowrap }
.remove { grid-area: 1 / -2 }

.limit-fields { grid-column: 1 / -1; display: grid; grid-template-columns: repeat(2, minmax(0, 11rem)); gap: 0.25rem 0.5rem; padding-bottom: 0.25rem }
.limit-fields > small { grid-column: 1 / -1 }

/* On a phone, a category with no limits still takes just two lines. */
@media (width < 40rem) {
  .category-fields { grid-template-columns: minmax(0, 1fr) 2.25rem auto }
  .category-name { grid-area: 1 / 1 / 2 / 3 }
  .category-note { grid-area: 2 / 1 }
  .limits-switch { grid-area: 2 / 2 / 3 / 4 }
  .category-note:has(+ .is-on) { grid-column: 1 / 3 }
  .limits-switch.is-on { grid-area: 4 / 1 / 5 / 4 }
}
