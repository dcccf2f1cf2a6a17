.title { display: flex; gap: 0.5rem; align-items: center; justify-content: space-between }
.title h2 { font-size: 1.5rem; overflow-wrap: anywhere }

.since { font-size: 0.9rem }
.cleaned { color: var(--muted-foreground) }
.since ol { margin: 0.25rem 0 0; padding: 0; list-style: none }
.since li { display: flex; gap: 0.6rem; align-items: baseline; margin: 0; padding-block: 0.1rem; white-space: nowrap }

/* Dots lead from a batch to its weight, as in a table of contents. */
.product { display: flex; flex: 1; gap: 0.4rem; align-items: baseline; white-space: normal; overflow-wrap: anywhere }
.product::after { content: ""; flex: 1; border-bottom: 1px dotted var(--muted-foreground) }
