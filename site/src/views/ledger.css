.ledger :global(table) { min-width: 0; font-size: 0.75rem; font-variant-numeric: tabular-nums; }
.ledger :global(:is(th, td)) { height: auto; padding: 0.2rem 0; font-size: inherit; white-space: nowrap; }
.material { color: color-mix(in srgb, var(--material) 70%, white); }

/* The widths are fixed, so that the table doesn't shake as the numbers change. A Column's own width
   is in pixels, and wouldn't grow with the figures. */
@container (width >= 18.2rem) {
  .ledger :global(th:not(:last-child)) { width: 3.3rem; }
  .ledger :global(th:first-child) { width: 5rem; }
}

/* Where five columns don't fit, each name has a line above its four figures. */
@container (width < 18.2rem) {
  .ledger :global(tr) { display: grid; grid-template-columns: repeat(4, minmax(0, 1fr)); }
  .ledger :global(tr > :first-child) { grid-column: 1 / -1; padding-bottom: 0; border: 0; box-shadow: none; }
}

.gauge { display: flex; flex-wrap: wrap; justify-content: space-between; gap: 0.3rem; font-size: 0.8rem; font-variant-numeric: tabular-nums; }
.gauge progress { width: 100%; }
