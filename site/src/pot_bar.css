.pot-bar {
  display: flex;
  height: var(--bar-height, 1.75rem);
  overflow: hidden;
  border-radius: 0.4rem;
  background: repeating-linear-gradient(135deg, var(--secondary) 0 6px, var(--accent) 6px 12px);
  print-color-adjust: exact;
}
.pot-bar > span { background: var(--series) }
.pot-bar > span + span { box-shadow: inset 2px 0 var(--card) }

.swatch {
  display: inline-block;
  width: 0.7em;
  height: 0.7em;
  margin-inline-end: 0.5em;
  border-radius: 0.2em;
  background: var(--series);
  print-color-adjust: exact;
}

.legend { display: flex; flex-wrap: wrap; gap: 0.25rem 1.25rem; margin: 0; padding: 0; list-style: none }
.legend li { margin: 0; overflow-wrap: anywhere }
