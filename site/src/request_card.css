.request { display: grid; gap: 1rem; grid-template-columns: minmax(0, 1fr) }
.request > .stack { --gap: 0.5rem }
.request-cars { display: flex; flex-wrap: wrap }
.request-fee { justify-content: space-between }
.fee { display: grid }
.fee strong { font-size: 1.25rem; font-variant-numeric: tabular-nums }
.fee small { color: var(--muted-foreground) }

@media (min-width: 40rem) {
  .request { grid-template-columns: minmax(0, 1fr) 17rem }
}
