.total { display: flex; align-items: baseline; justify-content: space-between; padding-block-start: 0.75rem; border-block-start: 2px solid var(--foreground) }
.total strong { font-size: 1.5rem; font-variant-numeric: tabular-nums }
