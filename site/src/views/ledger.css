.ledger :global(table) { font-size: 0.75rem; font-variant-numeric: tabular-nums; }
.ledger :global(:is(th, td)) { height: auto; padding: 0.2rem 0; font-size: inherit; white-space: nowrap; }
.material { color: color-mix(in srgb, var(--material) 70%, white); }

.gauge { display: flex; flex-wrap: wrap; justify-content: space-between; gap: 0.3rem; font-size: 0.8rem; font-variant-numeric: tabular-nums; }
.gauge progress { width: 100%; }
