select { width: auto; max-width: 16rem }

.sheet { margin-top: 1.25rem; padding: 1.5rem; gap: 1rem }
.sheet h2 { font-family: var(--font-heading); font-size: 1.6rem }
.sheet hgroup p, .call p { margin: 0.15rem 0 }
.call { break-inside: avoid }
.call h3 { margin: 0.5rem 0 0 }
.call h3 small { margin-inline-start: 0.4rem; font-weight: 400 }
.call p { font-size: 0.875rem }

@media (min-width: 48rem), print {
  .sheet :global(table) { table-layout: fixed }
  .sheet :global(td) { white-space: normal }
  .sheet :global(th:first-child) { width: 38% }
  .sheet :global(th:last-child) { width: 17% }
}

@media print {
  .sheet { display: block; margin: 0; padding: 0; border: 0 }
  .sheet > :global(* + *) { margin-top: 0.8rem }
  .sheet + .sheet { break-before: page }
}
