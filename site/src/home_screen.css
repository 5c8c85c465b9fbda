.open {
  display: flex;
  flex-wrap: wrap;
  justify-content: space-between;
  align-items: end;
  gap: 1.25rem;
  padding: 1.5rem;
  background: linear-gradient(110deg, var(--selected), var(--card) 75%);
}
.about { flex: 1 1 18rem; display: grid; gap: 0.35rem; overflow-wrap: anywhere }
.about > * { margin: 0 }
.pot { font: 700 clamp(2rem, 8vw, 3rem) / 1.1 var(--font-heading); color: var(--primary-text) }
.next { display: grid; gap: 0.6rem; justify-items: start }

.agreed { --gap: 0.75rem; --bar-height: 1.25rem; color: inherit; text-decoration: none }
.agreed:hover { border-color: var(--ring) }
