.offers { display: grid; grid-template-columns: repeat(auto-fit, minmax(8rem, 1fr)); gap: 0.5rem }

.offer {
  display: grid;
  align-content: start;
  justify-content: start;
  gap: 0;
  padding: 0.5rem 0.75rem;
  border: 1px solid var(--input);
  border-radius: var(--radius);
  text-align: left;
  white-space: normal;
}
.offer:hover { background: var(--paper) }
.offer .figure { font-size: 1.25rem }
.offer .hint { font-size: 0.75rem }
.change { color: var(--primary-text) }

.offer[aria-pressed="true"] {
  border-color: var(--good);
  background: color-mix(in srgb, var(--good) 10%, var(--sheet));
  box-shadow: inset 0 0 0 1px var(--good);
}
.offer[aria-pressed="true"] .change { color: var(--good); font-weight: 600 }
