form { display: grid; grid-template-columns: minmax(0, 1fr) auto; align-items: end; gap: 0.5rem }
form > .total, form > :global([role=alert]) { grid-column: 1 / -1 }
form > button { align-self: end }
.total { display: flex; align-items: baseline; justify-content: space-between; padding-block-start: 0.75rem; border-block-start: 2px solid var(--foreground) }
.total strong { flex: none; font-size: 1.5rem; font-variant-numeric: tabular-nums }
