.welcome { display: grid; gap: 2rem 4rem; grid-template-columns: minmax(0, 1fr); max-width: 64rem; margin-inline: auto; padding: 2rem 1rem }
.welcome h1 { font-size: 2.25rem; line-height: 1.1 }
.welcome .muted { font-size: 1.0625rem }
.welcome-brand { display: flex; align-items: center; gap: 0.5rem; color: var(--primary-text); font-weight: 700 }

@media (min-width: 56rem) {
  .welcome { grid-template-columns: minmax(0, 1fr) 24rem; align-items: center; min-height: 100dvh }
}
