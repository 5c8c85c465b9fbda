.chart {
  --name-width: 11rem;
  --line-columns: 3rem minmax(0, 1fr) 8.5rem;
  print-color-adjust: exact;
}

.category {
  display: grid;
  grid-template-columns: var(--name-width) minmax(0, 1fr);
  padding-block: 0.8rem;
  border-top: 1px solid var(--border);
  break-inside: avoid;
}
.name { display: grid; align-content: start; gap: 0.1rem; padding-inline-end: 1rem }
.name h3 { margin: 0 }

.axis, .line { display: grid; grid-template-columns: var(--line-columns); column-gap: 0.5rem; align-items: center }
.axis, .line { color: var(--muted-foreground); font-size: 0.8125rem; font-variant-numeric: tabular-nums }
.axis { margin-inline-start: var(--name-width); padding-bottom: 0.25rem }
.axis > div { grid-column: 2; display: flex }
.axis span { flex: 1; text-align: center }
.axis span:first-child { text-align: start }
.axis span:last-child { text-align: end }
.figure { text-align: end }
.middle-amount .figure { grid-column: 2 / -1 }

/* The background draws a grid line at each quarter of the axis. */
.track {
  position: relative;
  align-self: stretch;
  min-height: 1.5rem;
  border-inline-end: 1px solid var(--border);
  background: linear-gradient(90deg, var(--border) 1px, transparent 0) 0 0 / 25% 100%;
}
.bar, .middle, .tick { position: absolute; inset-block: 0; margin-block: auto }
.bar { border-radius: 0.2rem }

.plan { color: var(--foreground); font-weight: 600 }
.plan .figure { font-size: 1.05rem }
.plan .bar { height: 1.15rem; background: var(--series) }
.tick { width: 2px; margin-inline-start: -1px; background: var(--foreground) }
.own .bar { height: 0.45rem; background: var(--foreground); opacity: 0.75 }
.range .bar { height: 0.6rem; border-radius: 1rem; background: color-mix(in srgb, var(--series) 35%, var(--card)) }
.middle {
  width: 0.9rem;
  height: 0.9rem;
  margin-inline-start: -0.45rem;
  border: 3px solid var(--series);
  border-radius: 50%;
  background: var(--card);
}

@media (width < 48rem) {
  .chart { --name-width: 0rem; --line-columns: 2.5rem minmax(0, 1fr) 6.25rem }
  .category { display: block }
  .name { display: flex; flex-wrap: wrap; column-gap: 0.75rem; padding: 0 0 0.35rem }
  .name h3 { flex-basis: 100% }
}
