.steps {
  display: grid;
  grid-template-columns: repeat(auto-fit, minmax(13rem, 1fr));
  gap: 1.25rem;
  padding: 0;
  counter-reset: step;
}
.steps li { position: relative; display: grid; align-content: start; margin: 0; padding-inline-start: 2.6rem; color: var(--muted-foreground) }
.steps strong { color: var(--foreground) }
.steps li::before {
  content: counter(step);
  counter-increment: step;
  position: absolute;
  inset-inline-start: 0;
  width: 1.9rem;
  border-radius: 50%;
  background: var(--primary);
  color: var(--primary-foreground);
  font: 700 1rem / 1.9rem var(--font-heading);
  text-align: center;
}

.given { grid-column: 2; margin-top: -0.35rem }
hr { grid-column: 1 / -1; width: 100%; margin-block: 0.25rem }
label, input[type=range] { width: 100%; max-width: none }
