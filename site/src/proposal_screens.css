.category-fields { flex: 1; display: grid; grid-template-columns: 2fr 3fr 6rem auto; gap: 0.5rem; align-items: start }
.category-fields input { width: 100% }
.limits-switch { align-self: center; justify-self: end; white-space: nowrap }
.remove { grid-area: 1 / -2 }

.limit-fields { grid-column: 1 / -1; display: grid; grid-template-columns: repeat(2, minmax(0, 9rem)) auto; gap: 0.25rem 0.5rem; padding-bottom: 0.5rem }
.limit-fields > small { align-self: end }

@media (width < 40rem) {
  .category-fields { grid-template-columns: 1fr auto }
  .category-note { grid-row: 2 }
  .limits-switch { grid-area: 3 / 1; justify-self: start }
  .limit-fields { grid-template-columns: repeat(2, minmax(0, 1fr)) }
  .limit-fields > small { grid-column: 1 / -1 }
}
