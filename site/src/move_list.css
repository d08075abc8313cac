.track-moves { --gap: 0.5rem; margin-block-start: 1.5rem }
.moves { margin: 0; padding: 0; list-style: none }
.moves li { margin: 0; border-block-end: 1px solid var(--border); break-inside: avoid }
.moves li[aria-current] { background: var(--muted); box-shadow: inset 3px 0 var(--primary) }
.moves label { display: flex; flex-wrap: wrap; align-items: center; gap: 0 0.75rem; padding: 0.625rem 1rem; font-weight: 400 }
.moves small { color: var(--muted-foreground) }
.made > :not(input) { opacity: 0.5 }
.move-number { min-width: 1.5rem; color: var(--muted-foreground); font-variant-numeric: tabular-nums; text-align: end }
.order { min-width: 13rem }
.order b { display: inline-block; width: 5.25rem; font-weight: 600 }
.set_aside { color: light-dark(#8a5a00, #f0b84a) }
.pull_out { color: light-dark(#15703e, #5fd394) }

@media (max-width: 40rem) {
  .moves small { width: 100%; padding-inline-start: 2.25rem }
}
