.meats { display: grid; gap: 0.5rem; min-width: 0 }
.meat { display: flex; gap: 0.5rem; align-items: start; min-width: 0 }
.lot { flex: 1; min-width: 0 }
.weight { width: clamp(5rem, 20%, 9rem) }
select, input { width: 100% }
output { font-weight: 700 }
