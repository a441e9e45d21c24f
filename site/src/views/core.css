section { padding-top: 0.6rem; border-top: 1px solid var(--border); }
h2 { display: flex; justify-content: space-between; align-items: baseline; margin: 0 0 0.4rem; font-size: 0.9rem; }
h2 small, .grains, .ends { font-weight: 400; color: var(--muted-foreground); }
ol { display: grid; gap: 0.2rem; margin: 0; padding: 0; }
li { display: grid; grid-template-columns: 7.2rem minmax(0, 1fr) 2.4rem; align-items: center; margin: 0; font-size: 0.8rem; font-variant-numeric: tabular-nums; }
svg { width: 100%; height: 0.9rem; background: #ffffff0d; }
rect { fill: var(--material); }
.grains { text-align: right; }
.ends { display: flex; justify-content: space-between; margin: 0.1rem 2.4rem 0 7.2rem; font-size: 0.68rem; }
