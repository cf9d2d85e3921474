.loads { display: grid; grid-template-columns: auto minmax(2rem, 1fr) auto; align-content: start; gap: 0.25rem 0.75rem; margin: 0; padding: 0; list-style: none }
li { display: grid; grid-column: 1 / -1; grid-template-columns: subgrid; align-items: center; margin: 0 }
small, .load { color: var(--muted-foreground) }
.load { grid-column: 3; text-align: right }
b { color: var(--foreground); font-weight: 600 }

.track { height: 0.5rem; border-radius: 2px; background: var(--rule); print-color-adjust: exact }
.fill { display: block; height: 100%; border-radius: inherit; background: var(--primary-text) }
.over .fill { background: var(--bad) }
.over, .over .load, .over b { color: var(--bad) }
.total { padding-top: 0.25rem; border-top: 1px solid var(--rule); font-weight: 600 }
