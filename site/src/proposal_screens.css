.category-fields { flex: 1; display: grid; grid-template-columns: 2fr 3fr auto; gap: 0.5rem; align-items: start }
.category-fields input { width: 100% }

@media (width < 40rem) {
  .category-fields { grid-template-columns: 1fr auto }
  .category-note { grid-row: 2 }
}
