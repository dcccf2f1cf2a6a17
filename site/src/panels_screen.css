/* The panels share their rows, so that each part lines up with its neighbours'. */
.panel { display: grid; grid-row: span 5; grid-template: subgrid / minmax(0, 1fr); gap: 0.75rem; align-items: start }
.panel-buttons { display: flex; flex-wrap: wrap; gap: 0.5rem; align-items: center }
.panel-buttons > * { flex: auto }
