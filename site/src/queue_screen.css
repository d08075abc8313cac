.way-in { border: 1px solid var(--primary); background: none; color: var(--primary) }
.way-in:hover { background: var(--muted) }

.choosing { --gap: 0.25rem 1.5rem; grid-column: 1 / -1; padding-block-start: 0.75rem; border-block-start: 1px solid var(--border) }
.sharing { width: 100%; margin: 0; padding: 0; color: var(--muted-foreground); list-style: none }
.sharing li { margin: 0 }

.choice-bar { position: sticky; bottom: 1rem; padding-block: 0.75rem; box-shadow: 0 0.25rem 1.5rem rgb(0 0 0 / 0.25) }
@media (max-width: 48rem) {
  .choice-bar { bottom: 4.5rem }
}
