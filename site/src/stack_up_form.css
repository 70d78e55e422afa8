.part-fields { display: grid; grid-template-columns: 5.5rem auto minmax(0, 1fr) auto; gap: 0.25rem 0.5rem; align-items: center }
.part-fields > :is(input, span, select, button) { grid-row: 1; min-width: 0; max-width: 100% }

/* A field's message goes under the whole row. */
.part-fields > :global(:not(input, span, select, button)) { grid-column: 1 / -1 }
