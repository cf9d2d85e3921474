header { display: flex; align-items: center; justify-content: space-between }
ul { display: grid; gap: 0.75rem; padding: 0; list-style: none }
li { margin: 0 }

.stub {
  display: grid;
  grid-template-columns: minmax(0, 1fr);
  gap: 0;
  width: 100%;
  padding: 0.75rem;
  border: 1px solid var(--rule);
  border-radius: var(--radius);
  text-align: left;
  white-space: normal;
  overflow-wrap: anywhere;
}
.stub:hover { background: var(--paper) }
.stub strong { margin-top: 0.5rem }

/* A ticket is opened over this list, and only the ticket should be printed. */
@media print {
  .ticket-list { display: none }
}
