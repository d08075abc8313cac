:global(.moved-cars) { width: 26rem }
.heading { display: flex; align-items: start; justify-content: space-between; gap: 1rem }
h3 { margin-block: 1rem 0.25rem }
p { margin-block-start: 0.5rem }
ol { margin: 0; padding-inline-start: 2.25rem }
li::marker { color: var(--muted-foreground) }

/* The heading and its button stay in view while a long list scrolls. */
@media screen {
  .tracks { max-height: 60dvh; overflow-y: auto }
}
