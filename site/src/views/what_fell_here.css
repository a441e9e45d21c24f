section { padding-top: 0.6rem; border-top: 1px solid var(--border); }
h2 { display: flex; justify-content: space-between; align-items: baseline; margin: 0 0 0.4rem; font-size: 0.9rem; }
h2 small, .grains, .ends { font-weight: 400; color: var(--muted-foreground); }
ol { display: grid; gap: 0.25rem; margin: 0.4rem 0 0; padding: 0; }

/* Every row keeps a line for the mark under its name, so that nothing shifts when the mark moves.
   The time is on that line too. */
li { display: grid; grid-template: auto 1rem / 7.2rem minmax(0, 1fr) 2.4rem; align-items: center; margin: 0; font-size: 0.8rem; line-height: 1.1; font-variant-numeric: tabular-nums; }
.surface { grid-area: 2 / 1; font-size: 0.68rem; line-height: 1; }
.surface, .eruption:has(+ .surface) { color: var(--primary); }
.after { grid-area: 2 / 2; justify-self: start; height: 1.5rem; min-height: 0; padding: 0 0.5rem 0 0; border: 0; border-radius: 2px; background: none; box-shadow: none; font-size: 0.72rem; font-weight: 400; color: var(--foreground); text-decoration: underline; text-underline-offset: 2px; }
.after:hover { color: var(--primary); }
svg { width: 100%; height: 0.9rem; background: #ffffff0d; }
rect { fill: var(--material); }
.grains { text-align: right; }
.ends { display: flex; justify-content: space-between; margin: 0 2.4rem 0 7.2rem; font-size: 0.68rem; }

/* Where a row would leave the stripes too little room, they have a line of their own. */
@container (width < 15.5rem) {
  li { grid-template: auto auto 1rem / minmax(0, 1fr) auto; }
  svg { grid-area: 2 / 1 / auto / -1; }
  .surface { grid-area: 3 / 1; }
  .after { grid-area: 3 / 2; padding: 0; }
  .ends { margin: 0; }
}
