.welcome { max-width: 64rem; padding-top: clamp(1.5rem, 8vh, 5rem) }
.welcome h1 { font-size: clamp(2.1rem, 6vw, 3.4rem); color: var(--primary-text) }
.welcome hgroup p { font-size: 1.15rem }
.entrance { display: grid; gap: 1.5rem; margin-block: 2rem }

@media (width >= 48rem) {
  .entrance { grid-template-columns: 22rem minmax(0, 1fr) }
}
