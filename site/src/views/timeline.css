/* It stays by the picture while the other controls scroll behind it. */
label { position: sticky; top: 0; z-index: 2; grid-template-columns: auto minmax(0, 1fr) 3.6rem; align-items: center; gap: 0.6rem; margin-bottom: -0.7rem; padding: 0.3rem 0 0.15rem; background: var(--background); font-weight: 400; }
label > * { grid-column: auto; }
input { min-width: 0; height: 1.5rem; margin: 0; }
.moment { text-align: right; font-variant-numeric: tabular-nums; }

/* No plumes are drawn at a stop, so the sky has room for this. */
.banner { position: absolute; top: 23%; left: 50%; translate: -50% -50%; display: flex; align-items: center; gap: 0.7rem; margin: 0; padding: 0.3rem 0.3rem 0.3rem 0.8rem; border: 1px solid var(--primary); border-radius: var(--radius); background: #000c; white-space: nowrap; font-variant-numeric: tabular-nums; pointer-events: none; }
.banner button { pointer-events: auto; }
