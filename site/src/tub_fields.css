.tub { display: grid; gap: 0.4rem; min-width: 0 }
.fields { display: flex; flex-wrap: wrap; gap: 0.5rem; align-items: start }
.choice { flex: 1 1 18rem; min-width: 0 }
.short { width: 6rem }
.weight { width: clamp(5rem, 20%, 9rem) }
select, input { width: 100% }
.filling { display: flex; flex-wrap: wrap; gap: 0.3rem 1.25rem; align-items: baseline; padding-inline-start: 0.75rem; border-inline-start: 3px solid var(--ink) }
