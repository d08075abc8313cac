.way-in { border: 1px solid var(--primary); background: none; color: var(--primary) }
.way-in:hover { background: var(--muted) }
