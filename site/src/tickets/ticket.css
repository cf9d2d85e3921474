.ticket { width: 52rem; max-width: calc(100vw - 1rem); background: var(--sheet) }
.actions { display: flex; flex-wrap: wrap; justify-content: end; gap: 0.5rem; padding-bottom: 1rem; border-bottom: 2px dashed var(--rule) }
.delete { margin-right: auto }
article { display: grid; grid-template-columns: minmax(0, 1fr); gap: 1.125rem }

header { display: flex; align-items: start; justify-content: space-between; gap: 1rem; margin: 0 }
h2 { font-size: 1.875rem; line-height: 1.15; overflow-wrap: anywhere }
.caption { margin-bottom: 0.375rem; color: var(--muted-foreground); font: 600 0.6875rem / 1.4 var(--font-sans); letter-spacing: 0.1em; text-transform: uppercase }
.issued, dt { color: var(--muted-foreground) }
.stamp { flex: none; padding: 0.25rem 0.75rem; border: 4px double; border-radius: 4px; color: light-dark(#a3322f, #e58b85); font: 700 1.25rem / 1.3 var(--font-heading); rotate: -3deg }

dl, dd { margin: 0 }
.particulars { display: grid; grid-template-columns: repeat(auto-fit, minmax(min(12rem, 45%), 1fr)); gap: 0.625rem 1rem }
.particulars div { display: block }
.particulars dt { font-size: 0.8125rem }
.particulars dd { font-weight: 600 }

.winding { display: grid; grid-template-columns: auto minmax(0, 1fr); gap: 0.375rem 1rem }
.winding dd { display: flex; flex-wrap: wrap; gap: 0.125rem 0.875rem }
.bundle { display: inline-flex; align-items: center; gap: 0.3125rem }
.borders, .notes p + p { margin-top: 0.375rem }

@media print {
  .actions { display: none }
  .ticket { width: auto; max-width: none; background: none }
  article > div { break-inside: avoid }
}
