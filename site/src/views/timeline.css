/* It stays by the picture while the other controls scroll behind it. */
label { position: sticky; top: 0; z-index: 2; grid-template-columns: auto minmax(0, 1fr) 3.6rem; align-items: center; gap: 0.6rem; margin-bottom: -0.7rem; padding: 0.3rem 0 0.15rem; background: var(--background); font-weight: 400; }
.moment { text-align: right; font-variant-numeric: tabular-nums; }

/* It keeps to one line, since it takes that room from every other control. */
@container (width < 17rem) {
  label { grid-template-columns: auto minmax(0, 1fr) 3.6em; gap: 0.5em; font-size: 0.75rem; }
}

/* No plumes are drawn at a stop, so the sky has room for this. In a low picture it keeps below the
   heading and a notice. */
.banner { position: absolute; top: max(23%, 6 * var(--caption)); left: 50%; translate: -50% -50%; display: flex; align-items: center; gap: 0.7rem; margin: 0; padding: 0.3rem 0.3rem 0.3rem 0.8rem; font-size: min(1em, var(--caption)); border: 1px solid var(--primary); border-radius: var(--radius); background: #000c; white-space: nowrap; font-variant-numeric: tabular-nums; pointer-events: none; }
.banner button { font-size: min(var(--small), 0.875 * var(--caption)); pointer-events: auto; }

@media (pointer: coarse) {
  .banner button { min-height: calc(2.25 * var(--caption)); }
}
