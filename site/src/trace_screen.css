.tallies { display: grid; grid-template-columns: repeat(3, auto); gap: 0; border: 1.5px solid var(--ink); background: var(--card) }
.tallies > div { display: block; padding: clamp(0.5rem, 2vw, 1.1rem) }
.tallies > div + div { border-inline-start: 1.5px solid var(--ink) }
.tallies > div:last-child { background: var(--stop-paper) }
.tallies dt { color: var(--ink); font: 700 0.9rem var(--font-heading); text-transform: uppercase; letter-spacing: 0.06em }
.kilos { font: 700 clamp(1.3rem, 4vw, 2.5rem) var(--font-heading) }
.tallies > div:last-child .kilos { color: var(--primary-text) }
.brought-by { display: block; white-space: nowrap }
