.order { display: flex; flex-direction: column; padding: 0 }
.choices { --gap: 0.625rem; padding: 1.25rem 1.25rem 0.75rem }
.outcome { padding: 0 1.25rem 1.25rem; border-radius: inherit; background: var(--card) }
.outcome:empty { display: none }

/* Beside the tracks, only the choices scroll. The fee and its button stay above the window's edge. */
@media (min-width: 60rem) {
  .order { max-height: calc(100dvh - 11rem) }
  .choices { overflow-y: auto }
  .outcome { position: sticky; bottom: 0 }
}

.kinds { display: grid; gap: 0.375rem }
.kinds button {
  display: flex;
  align-items: center;
  justify-content: start;
  gap: 0.75rem;
  padding: 0.375rem 0.625rem;
  border: 1px solid var(--border);
  border-radius: var(--radius);
}
.kinds button:hover { background: var(--muted) }
.kinds button[aria-pressed=true] { border-color: var(--primary); box-shadow: inset 0 0 0 1px var(--primary) }
.kinds span { display: grid; font-weight: 600; line-height: 1.3 }
.kinds small { color: var(--muted-foreground); font-weight: 400 }

.how-many { --gap: 0.25rem; flex-wrap: nowrap; scroll-margin-block: 0.75rem }
.how-many input { flex: none; width: 3.25rem; text-align: center }
.keep { display: grid; justify-items: start }

/* On a phone, the links cover the bottom of the window. */
@media (max-width: 48rem) {
  .how-many { scroll-margin-block-end: 5rem }
}
