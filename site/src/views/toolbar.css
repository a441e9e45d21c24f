footer { position: sticky; bottom: 0; z-index: 2; display: flex; align-items: center; gap: 0.15rem; margin-top: auto; padding: 0.4rem 0; border-top: 1px solid var(--border); background: var(--background); }
[aria-pressed="true"] { color: var(--primary-foreground); background: var(--primary); }
label { margin: 0 0 0 auto; font-size: 0.8rem; }
